// When carts start to count a combine at its next field, as players see it over HTTP.
import server/scenarios { TestClient, kill, start }
import ./helpers { assign, found_coop, play, sign_up, timeline_of, with_old_data, with_server }

with scenarios

const river_then_other: List<Text> = ["birch-river", "alder-river"]

// Plays the rest of a season in which combine-2 and cart-3 move to birch-river for day 2.
fn play_the_move(player: TestClient, coop: Str, cart_fields: [Text] = river_then_other) {
  for on in player.get(coop).int_at("day")..=6 {
    if on == 1 {
      assign(player, coop, ["combine-1", "cart-1", "cart-2"], ["alder-river"])
      assign(player, coop, ["combine-2", "cart-3"], ["birch-home"])
    } else if on == 2 {
      assign(player, coop, ["combine-2"], ["birch-river"], on)
      assign(player, coop, ["cart-3"], cart_fields, on)
    }

    play(player, coop)
  }
}

fn saved_each_day(player: TestClient, coop: Str) -> List<Text> {
  List.filled_by(6, at => player.get("{coop}/days/{at + 1}/report").json_at("saved_tons"))
}

test "on the morning that a combine moves, a cart's second field makes no difference" {
  with_server(() => {
    ann = sign_up("ann")
    (coop, twin) = (found_coop(ann, seed: 115), found_coop(ann, seed: 115))
    play_the_move(ann, coop)
    play_the_move(ann, twin, cart_fields: ["birch-river"])
    expect saved_each_day(ann, coop)[..2] == ["265.753", "320.669"]

    report = ann.get("{coop}/days/2/report")
    expect timeline_of(report, "combine-2")[..3]
      == ["moving until 08:30", "cutting until 09:24", "carts_busy until 09:57"]
    expect report.int_at("combines.1.minutes.cutting") == 390
    expect report.body == ann.get("{twin}/days/2/report").body
    expect ann.get("{coop}/debrief").json_at("saved_tons") == "759.219"
  })
}

test "a cart follows its combine's move even while the dew keeps the other from cutting" {
  with_server(() => {
    ann = sign_up("ann")
    coop = found_coop(ann, seed: 103)
    play_the_move(ann, coop)
    report = ann.get("{coop}/days/2/report")
    expect report.json_at("saved_tons") == "145.484"
    expect timeline_of(report, "combine-2")[1..3]
      == ["cutting until 09:24", "carts_busy until 10:03"]
    expect report.int_at("combines.1.minutes.cutting") == 326
  })
}

test "a cart that lists its combine's next field first leaves without the last unloading" {
  (first, second, cutting_ends) =
    each(("alder-home", "birch-home", "14:29"), ("birch-home", "alder-home", "14:28"))
  with_server(() => {
    ann = sign_up("ann")
    coop = found_coop(ann, seed: 11)
    assign(ann, coop, ["combine-1"], ["alder-home", "birch-home"])
    assign(ann, coop, ["cart-1"], [first, second])
    play(ann, coop, 2)
    report = ann.get("{coop}/days/2/report")
    expect timeline_of(report, "combine-1")
      .join(", ")
      .contains("until 13:05, moving until 13:35, cutting until {cutting_ends}")
    expect report.json_at("saved_tons") == "178.560"
  })
}

test "an older co-op keeps its timing, its tons and its debrief, however far it had got" {
  with_old_data(:with_old_timing, ann => {
    listed = ann.get("/coops")
    expect listed.int_at("coops.0.day") == 1 and listed.int_at("coops.1.day") == 2
    coops = List.filled_by(3, at => "/coops/{listed.text_at("coops.{at}.id")}")
    debrief = ann.get("{coops[2]}/debrief")
    expect debrief.status() == 200 and debrief.json_at("saved_tons") == "759.228"
    expect debrief.json_at("breakdown_cost.tons") == "0.147"
    expect List.filled_by(
      debrief.int_at("noises.size"),
      at => debrief.json_at("noises.{at}.fails_if_left"),
    ) == ["false", "true", "false", "true", "true", "false"]
    expect not debrief.json_at("noises.0").contains("best_day")  // It had one before the upgrade.
    expect debrief.json_at("noises.1").contains("knock_on")

    for coop in coops[..2] { play_the_move(ann, coop) }
    for _ in 0..2 {
      for coop in coops {
        expect saved_each_day(ann, coop)
          == ["265.753", "312.643", "90.933", "89.899", "0.000", "0.000"]
        expect ann.get("{coop}/debrief").body == debrief.body
      }

      kill()
      start([])
    }

    newer = found_coop(ann, seed: 115)
    play_the_move(ann, newer)
    expect saved_each_day(ann, newer)[1] == "320.669"
    expect ann.get("{newer}/debrief").json_at("saved_tons") == "759.219"
  })
}
