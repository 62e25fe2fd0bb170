// The board, with the travelers and the chest where one frame has them.
import ../../share/name_rules
import ../../share/rulebook { RoadLength, chest_stride }
import ../../src/games { Companion }
import ../../src/sight { Frame }
import ./figures { ChestFigure, CoinFigure, TravelerFigure }
import ./scenery { Scenery }
import ./winding { Point, Winding, place_in_crowd }

// `turn` is the seat to point at.
pub view Board(frame: Frame, home: RoadLength, party: List<Companion>, turn: Int?) {
  var window_width = Window.size().0
  live winding = Winding {
    lair: rulebook.lair(home, party.size),
    home,
    columns: if @window_width < 640 { 5 } else if home <= 13 { 7 } else { 9 },
  }

  task follow_window {
    loop {
      await Window.wait_for(["resize"])
      @window_width = Window.size().0
    }
  }

  <svg
    class="board"
    viewBox="0 0 {@winding.width()} {@winding.height()}"
    role="img"
    aria-label="The road home"
  >
    <Scenery winding={@winding}/>

    <Token name="The chest" winding={@winding} space={frame.chest} offset={chest_offset(frame)}>
      <ChestFigure is_biting={frame.happening is :bit(_, _)}/>
    </Token>
    for seat, companion in party {
      <Token
        name={companion.name}
        winding={@winding}
        space={frame.pieces[seat].space}
        offset={offset_of(frame, seat)}
      >
        <TravelerFigure
          cloak={companion.cloak}
          initial={letter_on_cloak(companion.name)}
          faces_left={@winding.heads_left(frame.pieces[seat].space)}
        />
        if frame.happening is :planted(_, receiver) and receiver == seat {
          <g class="planted"><CoinFigure/></g>
        }
        if turn == seat { <path class="pointer" d="M-9 -75H9L0 -61Z"/> }
      </Token>
    }
  </svg>
}

// A token moves one space at a time, so that it keeps to the road at a bend.
view Token(name: Str, winding: Winding, space: Int, offset: Point, children: view()) {
  var drawn_space = space
  live at = winding.point(@drawn_space)

  task advance {
    restart on space

    if (space - @drawn_space).abs() > chest_stride { @drawn_space = space }
    while @drawn_space != space {
      @drawn_space += if space > @drawn_space { 1 } else { -1 }
      await sleep(200ms)
    }
  }

  <g class="token" data-name={name} transform="translate({@at.x + offset.x} {@at.y + offset.y})">
    children()
  </g>
}

// The chest looms behind anyone who shares its space.
fn chest_offset(frame: Frame) -> Point {
  y = match frame.pieces.count(piece => piece.space == frame.chest) {
    0 => 10
    1..=3 => -18
    else => -50
  }

  Point { x: 0, y }
}

fn offset_of(frame: Frame, seat: Int) -> Point {
  space = frame.pieces[seat].space
  place_in_crowd(
    frame.pieces[..seat].count(piece => piece.space == space),
    frame.pieces.count(piece => piece.space == space),
  )
}

fn letter_on_cloak(name: Str) -> Text {
  initial = name_rules.initial_of(name) else panic("every traveler's name has an initial")
  "{initial}".upper_ascii()
}
