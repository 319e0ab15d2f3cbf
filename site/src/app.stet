import ./filters { Count, Filters }
import ./stage { Stage }

view Page() {
  <main class="dark">
    <header>
      <h1>"Every Trial of the Pig"</h1>
      <p>
        "Mirabelle the sow has eaten the feast-day bread, and may be banished from Perrine, who "
        "raised her. Each shard is one way that her trial could go. In the gold ones, she goes home."
      </p>
    </header>
    <div class="nave"><Stage/></div>
    <aside>
      <Count/>
      <Filters/>
    </aside>
  </main>
}
