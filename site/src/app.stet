import widgets/dialog
import ./controls/changes { Changes }
import ./controls/dock { Dock }
import ./controls/keys { KeySheet }
import ./controls/reach
import ./controls/sliders { Sliders }
import ./masthead { Masthead }
import ./pictures/curves { Curves }
import ./pictures/cutaway { Cutaway }
import ./pictures/ledger { Ledger }
import ./pictures/one_drop { OneDrop }
import ./pictures/scene { Scene }
import ./place
import ./playing
import ./reader/reader { Reader }
import ./reader/reading
import ./small_print { SmallPrint }
import ./visit

// Going back never changes history. Only four functions can, and only these controls call them, so
// playing, the timeline, the curves, the field for a year and the reader all leave it alone. They
// may write the place, by a function that claims to write nothing else.
claim never uses Storage.set except [
  place.remember,
  visit.reach_in,
  visit.take_latest_back,
  visit.take_back,
  visit.take_everything_back,
]

claim never uses visit.reach_in except [Sliders, reach.Reach, keys.press]
claim never uses visit.take_latest_back except [reach.Reach]
claim never uses visit.take_back except [changes.TakeBackButton]
claim never uses visit.take_everything_back except [changes.start_afresh]
claim before visit.take_everything_back() { dialog.confirm returned true }

view Page() {
  <main class="dark" class.playing={playing.is_on} on.keydown={keys.press(event)}>
    <div class="instrument">
      <Masthead cave={visit.cave} timeline={visit.timeline}/>
      <div class="pictures">
        // This takes the focus if the reader has it as it closes.
        <div class="main-picture" tabindex="-1">
          if reading.is_open {
            <Reader/>
          } else {
            <Scene
              cave={visit.cave}
              droplet={visit.droplet}
              timeline={visit.timeline}
              last_gap={visit.last_gap}
              drops_to_go={visit.ending.stone.drops_fallen - visit.cave.stone.drops_fallen}
            />
          }
        </div>
        <div class="panels">
          <OneDrop cave={visit.cave} droplet={visit.droplet} end_of_drought={visit.end_of_drought}/>
          <Sliders/>
          <Cutaway cave={visit.cave} on.read={reader.open()}/>
          <Curves
            cave={visit.cave}
            ending={visit.ending}
            marked={reading.chosen.map(it => reading.bands[it])}
            on.pick={visit.go_to(value)}
          />
          <Ledger stone={visit.cave.stone}/>
        </div>
      </div>
      <Dock/>
    </div>
    <Changes/>
    <SmallPrint/>
    <KeySheet/>
  </main>
}
