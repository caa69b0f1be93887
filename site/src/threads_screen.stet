// The first screen, which lists the threads.
import icons { Icon }
import extra/data_table/pagination { Pagination }
import ../../share/statuses { StatusKind }
import ../../share/topics { Topic }
import ../../src/threads { Order, Search, Summary }
import ./layout { Shell }
import ./mask { MaskPicture }
import ./parts { Day, StatusBadge, TopicBadge }

view ThreadsScreen(
  edit topic: Topic? = none,
  edit status: StatusKind? = none,
  edit search: Search = "",
  edit order: Order = :active,
  edit page: Int = 1,
) at "/" in Shell {
  live found = await Server.threads.list(@topic, @search, @order, @page, @status)

  <header id="top">
    <hgroup>
      <h1>"What isn't being said?"</h1>
      <p>"You wear a new mask in every thread. Not even moderators can see behind it."</p>
    </hgroup>
    <a class="button primary" href="/new?topic={(@topic else Topic.other).name}">
      <Icon name={icons.pen_line}/>"Start a thread"
    </a>
  </header>
  <div class="filters">
    <input
      type="search"
      aria-label="Search"
      placeholder="Search the threads"
      maxlength="100"
      value={edit @search}
      on.input={@page = 1}
    />
    <div class="segmented" role="group" aria-label="Order">
      for choice in Order.all {
        <button aria-pressed={@order == choice} on.click={(@order, @page) = (choice, 1)}>
          {choice.label}
        </button>
      }
    </div>
    <TopicPicker chosen={@topic} on.pick={(@topic, @page) = (value, 1)}/>
    <StatusPicker chosen={@status} on.pick={(@status, @page) = (value, 1)}/>
    <p class="muted awaiting">
      "{@found.awaiting.with_noun("thread is", "threads are")} awaiting an answer"
    </p>
  </div>
  if @found.threads.is_empty() {
    <p class="empty">
      if @topic is none and @status is none and @search.is_blank() {
        "Nobody has said anything yet."
      } else {
        "No thread matches. You could start it."
      }
    </p>
  } else {
    <ul class="card rows">
      for thread in @found.threads { <ThreadRow thread={thread}/> }
    </ul>
  }
  if @found.page_count > 1 {
    <Pagination
      page={@found.page}
      page_count={@found.page_count}
      on.change={
        @page = value
        Window.scroll_into_view("top")
      }
    />
  }
}

view TopicPicker(chosen: Topic?, on.pick: Topic?) {
  <div class="chips" role="group" aria-label="Topic">
    <button aria-pressed={chosen is none} on.click={on.pick(none)}>"All topics"</button>
    for topic in Topic.all {
      <button aria-pressed={chosen == topic} on.click={on.pick(topic)}>{topic.label}</button>
    }
  </div>
}

view StatusPicker(chosen: StatusKind?, on.pick: StatusKind?) {
  <div class="chips statuses" role="group" aria-label="Status">
    <button aria-pressed={chosen is none} on.click={on.pick(none)}>"Any status"</button>
    for status in StatusKind.all {
      <button aria-pressed={chosen == status} on.click={on.pick(status)}>{status.label}</button>
    }
  </div>
}

view ThreadRow(thread: Summary) {
  starter = thread.masks.first() else return

  <li>
    <MaskPicture mask={starter}/>
    <div>
      <h2><a href="/threads/{thread.id}">{thread.title}</a></h2>
      <p class="excerpt">{thread.excerpt}</p>
      <p class="details">
        <TopicBadge topic={thread.topic}/>
        <StatusBadge status={thread.status}/>
        <span class="alias">{starter.name}</span>
        <span class="replies">
          <Icon name={icons.message_circle}/>{thread.replies.with_noun("reply", "replies")}
        </span>
        if thread.agreements > 0 {
          <span class="agreements">
            <Icon name={icons.heart_handshake}/>"{thread.agreements} same here"
          </span>
        }
        <span><Icon name={icons.calendar}/><Day at={thread.active_hour}/></span>
      </p>
    </div>
    <div class="crowd wide-only" role="img" aria-label={thread.voices.with_noun("voice", "voices")}>
      for mask in thread.masks[1..] { <MaskPicture mask={mask}/> }
      if thread.voices > thread.masks.size { <small>"+{thread.voices - thread.masks.size}"</small> }
    </div>
  </li>
}
