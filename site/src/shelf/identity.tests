import test_tabs { BrowserTab, css, wait }
import ../rules/samples { finished, hard_record, tiled }
import ../saves { open_save, overwrite, save_of }
import ../steps {
  ask_to_start_over, begin_stretch, expect_fresh_bench, on_show, open_game, play_stretches,
  remove_serpent, start_over,
}

with test_tabs

test "Make another, in a tab that's behind, doesn't erase the serpent that's now under way" {
  tab = open_save(save_of(0, tiled(3)))
  overwrite(tab, save_of(1, tiled(2)), is_heard: false)
  tab.click("Make another")
  expect tab.texts(css(".stretch")) == ["Stretch 3 of 3"]
}

// The second window takes up the serpent that the first has begun, and is asking about.
fn open_question() -> (BrowserTab, BrowserTab) {
  asking = open_game()
  begin_stretch(asking)
  ask_to_start_over(asking)
  (asking, open_game())
}

// The stretch, and which of its patches have a shard.
fn progress(tab: BrowserTab) -> Text {
  marks = tab.texts(css(".covered")).map(it => if it == "0%" { "-" } else { "x" })
  "{tab.texts(css(".stretch")).join("")} {marks.join("")}"
}

test "Start anew leaves alone the serpent that came after the one that it asked about" {
  set_time_limit(4m)
  (asking, other) = open_question()
  play_stretches(other, 3)
  other.click("Make another")
  play_stretches(other, 1)
  begin_stretch(other, shards: 3)
  asking.click("Start anew")
  expect asking.count(css("dialog")) == 0
  for tab in [asking, other] {
    expect progress(tab) == "Stretch 2 of 3 xxx-"
    tab.reload()
    expect progress(tab) == "Stretch 2 of 3 xxx-"
  }

  other.click("Last serpent")
  expect on_show(other) == "Serpent 1 of 1: 0"
}

test "Start anew ends a serpent that another window has added to, but not one that it has started" {
  set_time_limit(3m)
  (asking, other) = open_question()
  begin_stretch(other, shards: 1)
  asking.click("Start anew")
  for tab in [asking, other] { expect_fresh_bench(tab) }
  begin_stretch(asking)
  ask_to_start_over(asking)
  start_over(other)
  begin_stretch(other, shards: 1)
  asking.click("Start anew")
  expect [asking, other].all(tab => progress(tab) == "Stretch 1 of 3 x---")
}

// What can become of a serpent while the question about it is open.
table Fate               | is_replaced: Bool {
  gets_further           | false
  finished               | false
  saved_again_after_loss | false
  started_over           | true
  followed_unheard       | true
  removed                | true
  lost_unheard           | true
  damaged_unheard        | true
  number_comes_round     | true
}

test "whatever becomes of a serpent while the question is open, Start anew ends that one or none" {
  set_time_limit(5m)
  fate = Fate.all[each(0..Fate.all.size)]
  asking = open_game()
  if fate is :number_comes_round { overwrite(asking, `{"serpent": 1}`) }
  begin_stretch(asking)
  ask_to_start_over(asking)
  match fate {
    :gets_further => overwrite(asking, save_of(0, hard_record(2, 5)))
    :finished | :removed => overwrite(asking, save_of(0, finished(5)))
    :saved_again_after_loss | :number_comes_round => overwrite(asking, none)
    :started_over => {}
    :followed_unheard => overwrite(asking, save_of(1, hard_record(1, 0)), is_heard: false)
    :lost_unheard => overwrite(asking, none, is_heard: false)
    :damaged_unheard => overwrite(asking, "\{", is_heard: false)
  }

  // A window that was already open would save the lost serpent again.
  other = open_game()
  if fate is :removed { remove_serpent(other) }
  if fate is :number_comes_round { begin_stretch(other) }
  if fate is :started_over | :number_comes_round { start_over(other) }
  if not fate.is_replaced {
    asking.click("Start anew")
    for tab in [asking, other] {
      expect progress(tab) == "Stretch 1 of 3 ----" and tab.is_visible("Frantic")
      expect tab.is_visible("Last serpent") == (fate is :finished)
    }

    return
  }

  // In one fate, each window's crew have first to walk to the second stretch.
  walk = if fate is :followed_unheard { 3500ms } else { 0ms }
  wait(walk)
  begin_stretch(other, shards: 2)
  other.press("p")
  bench = progress(other)
  asking.click("Start anew")
  wait(walk)
  expect bench.ends_with("xx--") and asking.count(css("dialog")) == 0
  expect [asking, other].all(tab => progress(tab) == bench)
}
