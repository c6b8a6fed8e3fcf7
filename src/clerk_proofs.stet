// Why the clerk can't miss the lost household.
part of clerk

// If the clerk has been into a place that has the lost household, the clerk is still inside it.
spec fn never_turned_back(game: Game) -> Bool {
  every depth in 0..=game.address.size {
    every at, part in game.trail[depth].parts() {
      if matches_in(part) > 0 and game.visited.has(game.address[..depth] + [at]) {
        depth < game.address.size and game.address[depth] == at
      }
    }
  }
}

// So a place whose leads have all been tried doesn't have the household, and is safe to leave.
proof fn off_the_trail(game: Game) {
  require never_turned_back(game)
  require every at, part in game.parts {
    if matches_in(part) > 0 { game.visited.has(game.address + [at]) }
  }

  claim matches_in(game.trail[game.address.size]) == 0
}

proof fn after_a_visit(before: Game, part: Size, after: Game) {
  require never_turned_back(before), part < before.parts.size
  require not before.visited.has(before.address + [part])
  require after.visited == before.visited + [before.address + [part]]
  require if before.parts[part].level is :door {
    matches_in(before.parts[part]) == 0
      and after.address == before.address
      and after.trail == before.trail
  } else {
    after.address == before.address + [part] and after.trail == before.trail + [before.parts[part]]
  }

  claim never_turned_back(after)
}

proof fn after_going_back(before: Game, after: Game) {
  require never_turned_back(before), matches_in(before.trail[before.address.size]) == 0
  require before.address.size > 0, after.address == before.address[..before.address.size - 1]
  require after.visited == before.visited, after.trail == before.trail[..before.address.size]
  claim never_turned_back(after)
}
