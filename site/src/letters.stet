// The letters that tie a figure to a stuck vehicle on the map, where there's no room for names.
import ./rules/procession { Procession }

// I and O would be read as digits.
const alphabet = "ABCDEFGHJKLMNPQRSTUVWXYZ"

fn letter(rank: Size) -> Text {
  place = rank % alphabet.size
  alphabet[place..place + 1].repeat(rank / alphabet.size + 1)
}

expect letter(0) == "A" and letter(23) == "Z" and letter(24) == "AA" and letter(26) == "CC"

// This follows a vehicle's name, and a screen reader is also told its patch. Stuck vehicles are
// lettered in the order in which they arrived, so only a pull changes a letter.
pub view Letter(procession: Procession, at: Size) {
  <span class="sr-only">" at {procession.vehicles[at].spot.label()}, marked "</span>
  <span class="letter">{letter(procession.vehicles[..at].count(it => it.is_stuck()))}</span>
}
