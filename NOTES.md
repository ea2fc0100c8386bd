# Notes

## Open questions about the spec
- **Who is a leg's "finisher"?** It could be anyone who finished the leg, or only those who also
  finished the race. We take the stricter reading: someone who finished the race, and punched both
  ends of the leg. The spec gives no number for "too few", so it's fewer than 5 unless the user
  chooses another.
- **May a merged leg have a loss?** We say yes. Its one recorded time is compared with the sum of
  its legs' expected times, and the loss isn't divided among them.
- **Who is a "member"?** We take it to be everyone in the file.

## Rules that must always hold
1. My clean time and my losses add up to my recorded time, to the second.
2. If I miss a punch, the legs on either side become one. I'm never shown a split that wasn't
   recorded.
3. I get no mistake estimate for a leg that too few finishers ran.
4. No loss is negative or longer than its leg took, so my clean time is never slower than my real
   one.
5. Being slow on every leg isn't a mistake, and nor is sharing a leg with a faster course.
6. I'm only said to have traveled with someone if we were at the same controls at the same time.
