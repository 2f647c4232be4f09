# episodes
Decides from a rule table whether each event continues, reopens, replaces or starts an episode.
