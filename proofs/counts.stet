// The lemmas behind the claims in counts.stet.

part of counts
