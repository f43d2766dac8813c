# Prints a log for station.c that ends with a report. Three 400 kg cattle each cross three times on
# day 0, and six times on day 14, when one has gained weight and one has lost it.

BEGIN {
  split("407000 400000 386000", later)
  for (walk = 0; walk < 27; walk++) {
    tag = walk % 3 + 1
    grams = walk < 9 ? 400000 : later[tag]
    start = walk < 9 ? walk * 8000 : 14 * 86400000 + (walk - 18) * 8000
    for (ms = 0; ms < 8000; ms += 20) {
      halves = (ms >= 1000 && ms < 4000) + (ms >= 2000 && ms < 5000)
      printf "load %d %d\n", start + ms, grams * halves / 2
      if (ms == 3000) printf "tag %d %d\n", start + ms, tag
    }
  }
  print "report 1209700000"
}
