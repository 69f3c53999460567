
474614523 3599 20 2 2228
