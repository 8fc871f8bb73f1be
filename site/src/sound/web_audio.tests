expect master_volume(true) == 0.0
expect 0.5 < master_volume(false) <= 1.0
