// The questions that are waiting for a helper.
import ./conversation { Query }
import ./protocol { Role }

pub type Backlog {
  queues: Map<Role, Deque<Query>> = Map(),
  retries: Deque<Query> = Deque(),  // Each is waiting for a fresh process of its own.
}
  // A question waits only for the kind of helper that it's for.
  claim every role, queue in @queues {
    every query in queue { query.question.role() == role }
  }

pub fn Backlog.new() -> Backlog { Backlog {} }

pub spec fn Backlog.count_of(self, query: Query) -> Int {
  @queues.values().sum(queue => queue.items().count(queued => queued == query))
    + @retries.items().count(retry => retry == query)
}

pub fn Backlog.push(edit self, take query: Query) {
  @queues.get_or_insert(query.question.role(), Deque()).push_back(query)
}

pub fn Backlog.has_any_for(self, role: Role) -> Bool {
  @queues.get(role) is some(queue) and not queue.is_empty()
}

pub fn Backlog.pop(edit self, role: Role) -> Query? {
  @queues.get_or_insert(role, Deque()).pop_front()
}

pub fn Backlog.push_retry(edit self, take query: Query) { @retries.push_back(query) }

// The kind of helper that the oldest retry needs.
pub fn Backlog.next_retry_role(self) -> Role? { @retries.first()?.question.role() }

pub fn Backlog.pop_retry(edit self) -> Query? { @retries.pop_front() }
