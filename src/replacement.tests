import /test/random_houses { quoted_in, random_house, thermostatic }
import ./helpers { today_in }
import ./house_file
import ./known_houses { old_house, old_house_text }
import ./plain_solver { plain_tally }

test "replacing a pipe is the same as describing the house with the new one" {
  rebuilt = old_house_text().replace("bore=9  material=rusty", "bore=20 material=copper")
  expect outcome_after(old_house(), [3], 100) == today_in(house_file.parse(rebuilt))
  expect outcome_after(old_house(), [3], 100) != today_in(old_house())
}

test "replacing either kind of mixer is the same as describing the house with the new one" {
  shower_with = old_house_text().cut_text("temperature=38")
  (head, tail) = (shower_with.0, shower_with.1 else panic("the example has a shower"))
  kind = each("ordinary", "thermostatic")
  quoted = house_file.parse("{head}mixer={kind} new_valve=16 cost=500{tail}")
  rebuilt = "{head}mixer=thermostatic valve=16{tail}".replace(
    "bore=9  material=rusty",
    "bore=20 material=copper",
  )
  expect outcome_after(quoted, [quoted.mixer_part(), 3], 100)
    == Outcome { ..today_in(house_file.parse(rebuilt)), has_new_mixer: true }
  expect cost_of(quoted, [quoted.mixer_part(), 3]) == 1280
}

test "nothing is known about a house with an unsettled combination" {
  expect outcome_after(old_house(), [], 3) is none
}

test "the weakest spray and the dry spells after the work are the plain solver's" (
  seed: u32,
  is_weak: Bool,
) {
  set_time_limit(120s)
  home = random_house(seed, if is_weak { :weak } else { :ordinary }, 4)
  pipes = quoted_in(home)
  total = tally_after(home, pipes, 100) else return
  weakest = total.weakest.case?.spray.flow else panic("this settles")
  plain = plain_tally(renewed(home, pipes))
  expect (F64(weakest.units) / 10.0).is_near(plain.weakest, 0.06)
  expect total.dry_chance.is_near(plain.dry_chance, 1.0e-12)
}
