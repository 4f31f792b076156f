// What's done about a save that's damaged, lost, or older than the finished serpents' files.
part of kept

// A saved Kept, under the names that it's saved by, with its serpents still to be read.
data Parts is Json {
  serpent: Int = 0,
  record: RawJson? = none,
  draft: RawJson? = none,
  waiting: Map<Int, RawJson> = Map(),
  earlier: RawJson? = none,
}

// A serpent that can't be read, or breaks the rules, is left out. It takes no other with it.
pub fn read(text: Str) -> Kept? {
  var kept = json.try_decode<Kept>(text) else read_in_parts(text)

  // A null reads as no design at all, and mustn't pass for Classic.
  if kept.record is none and kept.draft is none {
    if json.try_decode<Parts>(text)?.draft is not none { kept.is_damaged = true }
  }

  if kept.record is some(record) and record.rebuilt() is none {
    kept = Kept { ..kept, record: none, is_damaged: true }
  }

  if kept.numberless is some(record) and Finished.of(record) is none {
    kept = Kept { ..kept, numberless: none, is_damaged: true }
  }

  kept
}

fn read_in_parts(text: Str) -> Kept {
  parts = json.try_decode<Parts>(text) else Parts {}
  var kept = Kept { serpent: parts.serpent, is_damaged: true }
  if parts.record is some(it) { kept.record = json.try_decode<Record>(it.text()) }
  if parts.draft is some(it) { kept.draft = json.try_decode<SerpentDesign>(it.text()) }
  if parts.earlier is some(it) { kept.numberless = json.try_decode<Record>(it.text()) }
  for number, it in parts.waiting {
    kept.awaiting_file[number] = json.try_decode<Finished>(it.text()) else continue
  }

  kept
}

pub fn Kept.forget_damage(edit self) { @is_damaged = false }

// A crash can take the save back to before its serpent was finished, and leave that serpent's file.
fn Kept.restore_from_file(edit self, cabinet: Cabinet) {
  if cabinet.filed.get(@serpent) is some(filed) and @record is some(record) {
    if not record.is_complete() and filed.follows(record) { @record = filed }
  }
}

// The fresh bench is only Classic if no serpent has been finished.
fn Kept.replace_lost_design(edit self, cabinet: Cabinet) {
  is_lost = @is_damaged and @record is none and @draft is none
  if is_lost and cabinet.last_number() is not none { @draft = surprise(@serpent) }
}

// Either no serpent has ever been begun, or the save has been lost, and its count with it.
pub fn Kept.may_have_lost_count(self) -> Bool { @serpent == 0 and @record is none }

pub fn Kept.number_from(edit self, first: Int) {
  claim if old @may_have_lost_count() and first > 0 {
    @serpent == first
  } else {
    identical(self, old self)
  }

  claim @design() == old @design()

  if @may_have_lost_count() and first > 0 { @go_on_to(first, copy @design()) }
}
