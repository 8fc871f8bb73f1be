import json { Json }
import ../scene { Deed }

// `hint` is all that's shown of an ending until it has been seen.
pub table Ending | title: Str            | hint: Str {
  open_door      | "The Open Door"       | "A city is too kind."
  walls          | "The Walls Stand"     | "A city is safe."
  exchange       | "The Sea's Exchange"  | "A king gets wet."
  calm           | "A Calm Morning"      | "A king stays dry."
  crown          | "The Brother's Crown" | "A sleeper doesn't wake."
  cloak          | "The Borrowed Cloak"  | "A sleeper wakes up warm."
  second_grave   | "The Second Grave"    | "The law is upheld."
  two_old_men    | "Two Old Men"         | "A chain is broken."
  no_tragedy     | "No Tragedy Tonight"  | "An audience comes back, knowing better."
}

pub Ending is Json

// The ending that a deed brings about, or none if the play goes on.
pub table ending_after(deed: Deed) -> Ending? {
  :open_gate   => :open_door
  :bar_gate    => :walls
  :row_out     => :exchange
  :stay_ashore => :calm
  :strike      => :crown
  :spare       => :cloak
  :execute     => :second_grave
  :pardon      => :two_old_men
  :spare_oil   => :no_tragedy
  else         => none
}

pub table Ending.story(self) -> Str {
  :open_door    => "Kyra burns until dawn, brighter than any feast. Lykos is king of it for an afternoon, and then the queen sends someone else."
  :walls        => "Kyra is saved. Forty ships break on the rocks, and Ione walks the beach for days, turning over the drowned, until she finds him."
  :exchange     => "The boat comes in with one brother in it. The sea has taken the man who owed it, and Lykos keeps the lamp for the rest of his life."
  :calm         => "The morning is perfectly still. The tide lays Lykos at his brother's feet, with a speech in his pocket that the water has washed clean."
  :crown        => "Lykos rules well, and never sleeps. Up in the tower, Ione has begun to look about for a knife."
  :cloak        => "Theron wakes warm, beside a knife. He knows the cloak. He wears it down to the harbor every day, and no boat ever brings its owner back."
  :second_grave => "They bury Lykos beside the boy. Theron reigns for thirty more years, and has every lamp in Kyra kept burning, day and night."
  :two_old_men  => "Ione takes the crown. The brothers keep the harbor lamp together, and quarrel about the wick. The boy is still dead, but they can say his name."
  :no_tragedy   => "A little after midnight, the ship slips into the harbor. The prince is hungry. The actors look at one another, and everyone goes home early."
}

pub fn Ending.is_hopeful(self) -> Bool { self is :two_old_men | :cloak | :exchange | :no_tragedy }
