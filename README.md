# Catering Countdown
Plans a meal backward from serving time around limited ovens and cooks.
