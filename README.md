# Audition panels and accompanists

An HTTP service that books conservatory auditions with a warmup room, a pianist and an impartial panel.
