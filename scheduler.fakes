// Only a stop can lose a turn, so this stands in for one in tests.
pub fn lose(take turn: Turn) -> Place {
  Turn { request, seat, role, .. } = take turn
  Place { request, seat, role }
}
