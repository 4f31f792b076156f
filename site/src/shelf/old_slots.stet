// The two slots in the usual storage area, which are now only read. rules/kept/old_saves.stet says
// what they may hold.
import storage
import ../rules/kept { Kept }

live current_slot = storage.slot("current serpent", Kept(), from_text: kept.read)
live finished_slot = storage.slot("finished serpent", Kept(), from_text: kept.read)

internal live current = @current_slot.value
internal live serpents = kept.serpents_in_old_slots(@current, @finished_slot.value)
internal live is_damaged = @current.is_damaged or @finished_slot.value.is_damaged
