// Answers `try`, `hint` and `plan`, none of which uses the turn.
part of session

fn Session.preview(edit self, move: Move) {
  spec game = old @game
  claim before Session.show_town(_, town) { town.layout == game.map_after(move) }

  @show_town(@game.town_after(move))
  @say(@rating_line(move, computer.chance_after(@game, move)))
  @answer("That was only a try. Nothing has been placed.")
}

// How many moves a hint or a plan lists.
const listed_moves = 3

fn Session.hint(edit self) {
  ranked = computer.ranked_moves(@game)
  @answer(
    ranked.first_items(listed_moves).map(rated => @rating_line(rated.move, rated.chance)).join("\n")
  )
}

fn Session.plan(edit self) {
  spec night = old self
  claim before Session.outlook_line(_, prospect) {
    Session.outlook_line called or night.board().is_shrewdest(prospect.move, night.game.walker)
  }

  ranked = Plan.of(@board()).ranked(@game.walker)
  for prospect in ranked.first_items(listed_moves) { @say(@outlook_line(prospect)) }
  @ask()
}

// Shows the working for one move, with his exits in the map's reading order.
fn Session.plan_move(edit self, move: Move) {
  claim succeeds == (old @game).allows(move)
  claim before Session.outlook_line(_, prospect) { prospect.move == move }
  claim before Session.exit_line(_, shown, exit) {
    shown.move == move and (old @game).map_after(move).may_walk((old @game).walker, exit)
  }

  forecast = @board().forecast(move)
  for exit in forecast.map.exits(@game.walker).sorted() { @say(@exit_line(forecast, exit)) }
  @answer(@outlook_line(forecast.prospect(@game.walker)))
}

// What follows a move if he takes this exit.
fn Session.exit_line(self, forecast: Forecast, exit: Junction) -> Text {
  proved require forecast.is_true_of(@board())

  spec map = @game.map_after(forecast.move)
  claim before story.bedtime(at, inn) { at == exit and map.address(inn) == exit }
  claim before story.best_reply(at, rival, _) {
    at == exit and rival != @game.turn and map.inn_at(exit) is none
  }

  // The reply that's named is the rival's best, and the figures beside it are that reply's.
  claim before story.with_shift(_, inn, from, to) {
    inn == @game.turn and every story.best_reply(_, _, move) returned _ {
      Reply { move, before: from, after: to }.is_best(@board(), map, exit)
    }
  }

  claim before story.with_shift(_, inn, from, to) {
    from == true_chance(map, inn, exit) and to == @board().chance_after_reply(map, exit)
  }

  reply = forecast.replies[exit]
  sentence = match forecast.map.inn_at(exit) {
    some(inn) => story.bedtime(exit, inn)
    none => story.best_reply(exit, @game.turn.rival(), reply.move)
  }

  story.with_shift(sentence, @game.turn, reply.before, reply.after)
}

// A move's rating, followed by its outlook.
fn Session.outlook_line(self, prospect: Prospect) -> Text {
  proved require prospect.is_true_of(@board(), @game.walker)

  claim before Session.rating_line(_, move, _) { move == prospect.move }
  claim before story.with_outlook(_, outlook) {
    outlook == @board().outlook(prospect.move, @game.walker)
  }

  story.with_outlook(@rating_line(prospect.move, prospect.chance), prospect.outlook)
}

// A move, and the mover's chance before and after it.
fn Session.rating_line(self, move: Move, chance: Chance) -> Text {
  proved require chance == computer.worth(@game, move)

  claim before story.with_shift(_, inn, from, to) {
    inn == @game.turn and from == computer.worth(@game, :pass) and to == chance
  }

  now = Odds.of(@game.town).chance(@game.turn, @game.walker)
  story.with_shift(commands.spell(move), @game.turn, now, chance)
}
