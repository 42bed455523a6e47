test in_words {
  :joined(1)                 => "Joined! Cover 1 more square for a second star."
  :thriving(6)               => "A thriving frame! Cover 6 more squares to match the diver."
  :matched_the_diver         => "That's as fine a reef as the diver's own!"
  :beat_the_diver(2)         => "You covered 2 more squares than the diver ever has!"
  :in_pieces([:rose, :mint]) => "Still in pieces: Rose, Mint. Replant, and turn relatives toward each other."
}
