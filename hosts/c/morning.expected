#1 at 2.0 s: 982000123456001 weighs 512.1 kg (good)
#2 at 10.0 s: 982000123456002 weighs 347.8 kg (fair)
#3 at 18.0 s: rejected (crowded)
#4 at 26.0 s: rejected (incomplete)
#5 at 34.0 s: rejected (several tags)
#6 at 42.0 s: 982000123456006 weighs 890.2 kg (good)
#7 at 50.0 s: rejected (no tag)
