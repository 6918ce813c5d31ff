part of rules

// `points` are those of `stopped`, once the live ones have retired too.
pub proof fn reason_is_shown(stopped: Population, points: [Point], ending: Ending) {
  require bears_out(stopped, ending.settings, ending.stop)
  require stopped.ends_as(points)

  claim shows_its_reason(points.map(point => point.score), ending)
}
