import ./filters { Count, Filters, Veins }
import ./jury_sheet { MeetTheJury }
import ./stage/stage { Stage }
import ./story_panel { StoryPanel }
import ./visit

view Page() {
  <main class="dark" on.keydown.escape={visit.show_all(:key)}>
    <header>
      <h1>"Every Trial of the Pig"</h1>
      <p>
        "Mirabelle the sow has eaten the feast-day bread, and may be banished from Perrine, who "
        "raised her. Each shard is one way that her trial could go. In the gold ones, she goes home."
      </p>
    </header>
    <div class="nave"><Stage/></div>
    <div
      id="story"
      class="beneath"
      class.open={visit.open_trial is not none}
      style.--story-height="{visit.frame.story_height}px"
      tabindex="-1"
      aria-live="polite"
    >
      if visit.open_trial is some(trial) { <StoryPanel key={trial.number()} trial={trial}/> }
    </div>
    <aside>
      <div class="invitations">
        <button class="primary" on.click={visit.open_at_random()}>"Hear a trial"</button>
        <MeetTheJury/>
      </div>
      <Count/>
      <Filters/>
      <Veins/>
    </aside>
  </main>
}
