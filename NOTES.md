# Notes

## Rules that must always hold
1. **One tag.** A weight is assigned only when exactly one tag fits the crossing.
2. **Frozen zero.** The zero is never adjusted while an animal is detected on the platform.
3. **One result.** Each crossing yields one result: none is lost, and none is given twice.
4. **Clean history.** A rejected crossing never alters an animal's history.
5. **No borrowed tag.** One tag read never fits two crossings.
6. **Four feet.** A weight is that of one whole animal: not of its front half, nor of it and its calf.
