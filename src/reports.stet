// Shows what has happened: each turn, the map as it stands, and the ending.
part of session

fn Session.report_turn(edit self, before: Duel, move: Move, viewer: Inn) {
  spec after = old @game

  // The move shifts the chance where he stood, and then his step shifts it on the new map.
  claim before story.with_shift(_, inn, from, to) {
    inn == viewer
      and if story.step never called {
        from == true_chance(before.town.layout, inn, before.walker)
          and to == true_chance(after.town.layout, inn, before.walker)
      } else {
        from == true_chance(after.town.layout, inn, before.walker)
          and to == true_chance(after.town.layout, inn, after.walker)
      }
  }

  if @untold_blocks > 0 {
    @say(story.stroll(replace(edit @untold_blocks, 0), before.walker))
  }

  odds = Odds.of(@game.town)
  at_start = Odds.of(before.town).chance(viewer, before.walker)
  after_move = odds.chance(viewer, before.walker)
  after_step = odds.chance(viewer, @game.walker)
  @say(story.with_shift(story.move_made(before.turn, move), viewer, at_start, after_move))
  @say(story.with_shift(story.step(before.walker, @game.walker), viewer, after_move, after_step))

  // No prompt is coming to show the map, so show it now.
  if not @is_over() and not @is_anyone_asked() { @show_map() }
}

// The inn whose chances are shown: the mover's if that's a person, or else the person's who waits.
fn Session.viewer(self) -> Inn {
  claim if @keepers.of(@game.turn) is :human { result == @game.turn }
  claim if any inn: Inn { @keepers.of(inn) is :human } {
    @keepers.of(result) is :human
  } else {
    result == :swan
  }

  [@game.turn, @game.turn.rival()].first_where(inn => @keepers.of(inn) is :human) else :swan
}

fn Session.show_map(edit self) {
  claim before Session.show_town(_, town) { town == (old @game).town }

  @show_town(@game.town)
}

fn Session.show_town(edit self, town: Town) {
  spec stands = (old @game).walker
  claim before drawing.odds_map(map, shown, inn, walker) {
    map == town.layout and shown.fit(map) and inn == (old self).viewer() and walker == stands
  }

  claim before drawing.odds_bar(swan) { swan == true_chance(town.layout, :swan, stands) }

  odds = Odds.of(town)
  viewer = @viewer()
  proof no_corner_is_certain(town, odds, viewer)
  @say("\nThe {viewer.title}'s chance from each corner, in percent, if nothing more is placed:")
  @say(drawing.odds_map(town.layout, odds, viewer, @game.walker))
  @say("\n{drawing.odds_bar(odds.chance(:swan, @game.walker))}\n")
}

fn Session.show_ending(edit self, winner: Inn) {
  // The winner is the innkeeper whose bed he's in.
  proved require @game.walker == @game.town.layout.address(winner)

  claim before drawing.route_lines(route) { route == old @route }
  claim before drawing.visits_map(map, route) {
    map == (old @game).town.layout and route == old @route
  }

  claim before story.ending(inn, blocks) { inn == winner and blocks == (old @route).size - 1 }

  @say("His route, from start to finish:\n{drawing.route_lines(@route)}\n")
  @say("How often he passed each corner:\n{drawing.visits_map(@game.town.layout, @route)}\n")
  @say(story.ending(winner, @route.size - 1))
}
