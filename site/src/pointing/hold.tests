import ../premiere/commentary { caption }
import ../rules/players { olaf_tipped_at, scripted }
import ./placard { placard_lines }

test "a sliver is said to be at the very edge, and any other glimpse isn't" {
  sliver = scripted(:first, [(0, :flick(40, 17)), (3100, :tip(:olaf))], 9000).afternoon
  expect hold_at(sliver, 3100).map(placard_lines) == ["Little Olaf,", "at the very edge"]
  expect caption(sliver, 3100) == "Little Olaf falls! Wild applause!"
  expect hold_at(olaf_tipped_at(8600), 10599).map(placard_lines) == List<Text>()
}

test "a glimpse is only pointed out at the instant that's held" {
  film = olaf_tipped_at(8600)
  expect [0, 10598, 10599, 10600].map(time => hold_at(film, time)?.tower)
    == [none, none, some(Tower.olaf), none]
}
