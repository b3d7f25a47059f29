# Orbiter Playback Accountant

A TCP server that merges ground stations' playbacks of a Mars orbiter's recorder, and tells the team what's safe to erase and what to ask for again.
