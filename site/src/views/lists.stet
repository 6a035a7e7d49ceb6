// The lists beside the drawing, each under its tab.
import widgets/tabs
import ../pearl_finder
import ./game_list { GameList }
import ./next_moves { NextMoves }
import ./pearl_list { PearlList }

type Topic = moves | pearls | games

pub view Lists() {
  var topic = Topic.moves

  <section class="lists">
    <tabs.Tabs
      id="lists"
      aria-label="Lists"
      items={Topic.all}
      selected={@topic}
      on.select={@topic = value}
    >
      view label(topic) {
        match topic {
          :moves => "Next moves"
          :pearls => "Pearls ({pearl_finder.pearls.size.with_commas()})"
          :games => "Games here"
        }
      }
    </tabs.Tabs>
    <tabs.Panel id="lists">
      match @topic {
        :moves => <NextMoves/>
        :pearls => <PearlList/>
        :games => <GameList/>
      }
    </tabs.Panel>
  </section>
}
