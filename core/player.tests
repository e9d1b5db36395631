const modes: List<Mode> = [
  Mode { name: "a", lasts: :game, multiplier: 2 },
  Mode { name: "b", lasts: :ms(3), multiplier: 5 },
  Mode { name: "c", lasts: :ms(7), multiplier: 5 },
  Mode { name: "d" },
]

type Which = Int where 0 <= it < 4
type Change = start(Which) | stop(Which) | end_turn

test "the multiplier and the timeouts always follow the modes that are on" (changes: List<Change>) {
  var player = Player.new(4, 0), started_at = Map<Int, Int>()
  for now_ms, change in changes {
    match change {
      :start(mode) => {
        player.start(mode, modes, now_ms)
        started_at[mode] = now_ms
      }
      :stop(mode) => {
        player.stop(mode, modes)
        _ = started_at.swap_remove(mode)
      }
      :end_turn => {
        player.end_turn(modes)
        started_at.retain((mode, _) => mode == 0)
      }
    }

    before = player.score
    player.award(1)
    expect player.score - before == (started_at.map((mode, _) => [2, 5, 5, 1][mode]).max() else 1)
    for mode, at_ms in started_at {
      is_due = modes[mode].lasts is :ms(ms) and now_ms - at_ms >= ms
      expect (player.has_timeouts(now_ms) and player.has_timed_out(mode, now_ms)) == is_due
    }
  }
}
