// The work in hand: whose turn it is, and which squares are chalked for them.
import ./game
import ./rules/households { Need }

var chosen: Need? = none

pub live visit = game.visits.first_where(visit => visit.need == @chosen) else game.visits.first()

pub fn turn_to(need: Need?) { @chosen = need }
