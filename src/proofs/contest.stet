// The lemmas behind the claims in contest.stet.
part of contest
