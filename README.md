# Fire Radio Receiver Voter

A TCP server that picks the clearest of a county's hilltop receivers moment by moment, and steers
the dispatcher's reply through the right transmitter. Scripted signal quality stands in for audio.
