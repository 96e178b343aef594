// Lemmas for the claims in desk.stet.
part of desk

// The known job at a position isn't among those before it, so moving it leaves them where they are.
proof fn agreed_jobs_stay(position: Size, mine: [Job], known: [Job]) {
  require position < known.size, agree_before(position, mine, known), plan.has_no_route_twice(known)
  claim agree_before(position, jobs_except(known[position].route, mine), known)
}
