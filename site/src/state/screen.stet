// What's on show: the bench, with the help or the drawing board over it, or a finished serpent.
import ../rules/cabinet
import ../shelf/files
import ../shelf/identity
import ./game
import ./sharing

pub var is_paused = false
pub var is_designing = false

// The number of the finished serpent that the player has asked to see.
var visited: Int? = none

// Whether they left their work to do that, rather than coming to the end of it.
pub var has_left_work = false

// Whether the player has opened anything that the mortar waits for.
internal live has_stopped_work = @is_paused or @is_designing or @visited is not none

// The serpent that's wanted on show, or none while the player is at the bench.
live wanted: Int? = @visited else if game.day.phase is :finished { game.day.serpent } else { none }
pub live is_at_work = @wanted is none

// Where the one that's on show comes among those that are kept, counting from 0.
pub live place_on_show = cabinet.nearest(files.numbers, try @wanted)

pub fn pause() { @is_paused = true }
internal fn close_help() { @is_paused = false }
pub fn open_board() { @is_designing = true }

// That leaves the day's own serpent on show, whether it's under way or finished.
pub fn close_all() {
  @is_paused = false
  @is_designing = false
  @visited = none
  @has_left_work = false
}

pub fn visit_last_serpent() {
  @visited = files.numbers.last()
  @has_left_work = true
}

pub fn show_serpent(place: Int) { @visited = files.numbers[place] }

// This serpent is about to be removed, and its neighbor should then be shown, and not the bench.
internal fn stay_near(number: Int) {
  if not @is_at_work { @visited = number }
}

task leave_empty_gallery {
  run while not @is_at_work and not files.is_loading and @place_on_show is none

  leave_gallery()
}

// The next serpent may have been started while the player was looking at earlier ones.
pub fn leave_gallery() {
  if game.day.phase is :finished and not @has_left_work { make_another() }
  close_all()
}

fn make_another() { sharing.go_on_from(identity.of(game.day)) }
