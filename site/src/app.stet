import ./controls/dock { Dock }
import ./masthead { Masthead }
import ./visit

view Page() {
  <main class="dark">
    <div class="instrument">
      <Masthead cave={visit.cave} timeline={visit.timeline}/>
      <Dock/>
    </div>
  </main>
}
