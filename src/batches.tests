// A real read of events can end after any of them. This makes the simulated ones do so too.
import unix { Change, Watch }

pub table BatchSize | events: Int {
  many              | 1000
  one               | 1
  two               | 2
  three             | 3
}

pub type Batches { size: BatchSize, held: List<Change> = [] }

pub fn Batches.of(size: BatchSize) -> Batches { Batches { size } }

pub Batches is Watch {
  forward open, add, add_tree, remove, close

  fn read(edit self, watcher: unix.Watcher) -> Watch.read {
    if @held.is_empty() {
      answer = Watch.read(watcher)
      :ok(changes) = answer else return answer
      @held = changes
    }

    rest = @held.split_off(min(@size.events, @held.size))
    :ok(replace(edit @held, rest))
  }
}
