// The first screen, where everyone browses and searches the published answers.
import calls
import icons { Icon }
import extra/data_table/pagination { Pagination }
import ../../share/highlights { Excerpt }
import ../../share/reading { words_in }
import ../../share/wording { Topic }
import ../../src/answers { Order, Search, Shared, Shelf, TopicCount }
import ./answer_parts { Byline, TopicBadge, topic_icon }
import ./searches { Memo }
import ./shell { Shell }

// `order` is for browsing. A search has its own, which is in its memo.
view AnswersScreen(
  edit memo: Int? = none,
  edit topic: Topic? = none,
  edit order: Order = :most_helpful,
  edit page: Int = 1,
) at "/" in Shell {
  live browsed = await Server.answers.browse("", @topic, @order, @page)
  live recalled = searches.recall(@memo)
  live is_searching = not words_in(@recalled.search).is_empty()

  task note_search {
    restart on @memo, @is_searching

    searches.note_shown(if @is_searching { @memo } else { none })
  }

  fn search_for(search: Search, chosen: Order) {
    number = @memo else searches.new_number()
    searches.keep(number, Memo { search, order: chosen })
    @memo = number
    @page = 1
  }

  fn choose_topic(chosen: Topic?) {
    @topic = chosen
    @page = 1
  }

  <title>"Answers"</title>
  <div class="hero">
    <h1>"Asked privately, " <em>"answered for all."</em></h1>
    <p>"Each answer here began as a colleague's private question. They approved every word."</p>
    <input
      type="search"
      aria-label="Search the answers"
      placeholder="Search for sick pay, notice, working abroad…"
      maxlength="200"
      autocomplete="off"
      data-never-store=""
      value={@recalled.search}
      on.input={search_for(value, :best_match)}
    />
  </div>
  if @is_searching and @memo is some(number) {
    <Results memo={@recalled} topic={@topic} page={@page}>
      view found(shelf) {
        <Library
          shelf={shelf}
          topic={@topic}
          order={@recalled.order}
          is_search={true}
          on.topic={choose_topic(value)}
          on.order={search_for(@recalled.search, value)}
          on.page={@page = value}
        >
          if shelf.total == 0 {
            <div class="empty">
              <Icon name={icons.book_open}/>
              <p>"No answer here has any of those words."</p>
            </div>
          }
          <div class="callout">
            <p>"Not what you were looking for? You can ask in private."</p>
            <a class="button primary" href="/ask?memo={number}">"Ask an adviser"</a>
          </div>
        </Library>
      }
    </Results>
  } else {
    <Library
      shelf={@browsed}
      topic={@topic}
      order={@order}
      is_search={false}
      on.topic={choose_topic(value)}
      on.order={
        @order = value
        @page = 1
      }
      on.page={@page = value}
    >
      if @browsed.total == 0 {
        <div class="empty">
          <Icon name={icons.book_open}/>
          <p>"Nothing has been published here yet."</p>
          <a class="button primary" href="/ask">"Ask an adviser"</a>
        </div>
      }
    </Library>
  }
}

// The screen can't await this query, since it may only pass one what's in its address.
view Results(memo: Memo, topic: Topic?, page: Int, found: view(Shelf)) {
  live latest = Server.answers.browse(memo.search, topic, memo.order, page)
  live shown = calls.keep_previous(@latest)

  if @latest.failure is some(error) {
    <p class="alert danger" role="alert">{error.message}</p>
  } else if @shown.value is some(shelf) {
    found(shelf)
  } else {
    <p class="muted">"Searching…"</p>
  }
}

// `children` follow the answers.
view Library(
  shelf: Shelf,
  topic: Topic?,
  order: Order,
  is_search: Bool,
  on.topic: Topic?,
  on.order: Order,
  on.page: Int,
  children: view(),
) {
  <div class="library">
    <TopicFilter counts={shelf.topics} chosen={topic} on.choose={on.topic(value)}/>
    <div class="stack">
      <div class="row">
        <h2 role="status">{shelf.total.with_noun("answer", "answers")}</h2>
        <select class="end" aria-label="Order" value={order} on.change={on.order(value)}>
          if is_search { <option value="best_match">"Best match first"</option> }
          <option value="most_helpful">"Most helpful first"</option>
          <option value="newest">"Newest first"</option>
        </select>
      </div>
      for answer in shelf.answers { <AnswerCard answer={answer}/> }
      if shelf.page_count > 1 {
        <Pagination page={shelf.page} page_count={shelf.page_count} on.change={on.page(value)}/>
      }
      children()
    </div>
  </div>
}

view TopicFilter(counts: List<TopicCount>, chosen: Topic?, on.choose: Topic?) {
  <div class="topics" role="group" aria-label="Topics">
    <button class="plain" aria-pressed={chosen is none} on.click={on.choose(none)}>
      <Icon name={icons.book_open}/>
      "All topics "
      <small>"{counts.sum(it => it.count)}"</small>
    </button>
    for counted in counts {
      <button
        class="plain"
        aria-pressed={chosen == counted.topic}
        on.click={on.choose(counted.topic)}
      >
        <Icon name={topic_icon(counted.topic)}/>
        "{counted.topic.label} "
        <small>"{counted.count}"</small>
      </button>
    }
  </div>
}

view AnswerCard(answer: Shared) {
  live question = highlights.whole(answer.wording.question, answer.highlights.question)
  live excerpt = highlights.around_first(answer.wording.answer, answer.highlights.answer)

  <article class="card answer-card">
    <h3><a href="/answers/{answer.id}"><Highlighted shown={@question}/></a></h3>

    // A phone's two lines might hide the match, so an excerpt takes as many as it needs.
    <p class.two-lines={answer.highlights.answer.is_empty()}><Highlighted shown={@excerpt}/></p>
    <div class="row"><TopicBadge topic={answer.wording.topic}/><Byline answer={answer}/></div>
  </article>
}

view Highlighted(shown: Excerpt) {
  if shown.is_cut_before { "…" }
  for i, piece in shown.pieces key i {
    if piece.is_match { <mark>{piece.text}</mark> } else { {piece.text} }
  }
  if shown.is_cut_after { "…" }
}
