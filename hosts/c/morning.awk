# Prints a log for station.c, of a simulated minute at the trough.

function clamp(share) { return share < 0 ? 0 : share > 1 ? 1 : share }

# How much of a pair of feet is aboard, if it steps on at `on` and stays for `stay`.
function feet(on, stay) { return clamp((now - on) / 250) - clamp((now - on - stay) / 250) }

function animal(kilos, start, pace) {
  return kilos * (0.55 * feet(start, 2700 / pace) + 0.45 * feet(start + 1100 / pace, 2700 / pace))
}

BEGIN {
  for (now = 0; now < 60000; now += 20) {
    kilos = animal(512, 2000, 1)                          # a calm cow
    kilos += animal(348, 10000, 1.5)                      # a steer in a hurry
    kilos += animal(470, 18000, 1) + animal(95, 19500, 1) # a cow and her untagged calf
    kilos += 260 * feet(26000, 3000)                      # front feet on, and off again
    kilos += animal(430, 34000, 1)                        # with a friend's head by the reader
    kilos += animal(890, 42000, 0.8)                      # the bull
    kilos += animal(405, 50000, 1)                        # a lost tag
    printf "load %d %d\n", now, 1000 * kilos * (1 + 0.03 * sin(now / 84))

    if (now % 8000 == 4000 && now < 50000) printf "tag %d 98200012345600%d\n", now, now / 8000 + 1
    if (now == 37000) printf "tag %d 982000123456009\n", now
  }
}
