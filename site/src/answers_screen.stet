// The first screen, where everyone browses and searches the published answers.
import icons { Icon }
import extra/data_table/pagination { Pagination }
import ../../share/wording { Topic }
import ../../src/answers { Order, Shared, TopicCount }
import ./answer_parts { Byline, TopicBadge, topic_icon }
import ./shell { Shell }

view AnswersScreen(
  edit search: answers.Search = "",
  edit topic: Topic? = none,
  edit order: Order = :most_helpful,
  edit page: Int = 1,
) at "/" in Shell {
  live shelf = await Server.answers.browse(@search, @topic, @order, @page)

  <title>"Answers"</title>
  <div class="hero">
    <h1>"Asked privately, " <em>"answered for all."</em></h1>
    <p>"Each answer here began as a colleague's private question. They approved every word."</p>
    <input
      type="search"
      aria-label="Search the answers"
      placeholder="Search for sick pay, notice, working abroad…"
      maxlength="200"
      value={edit @search}
      on.input={@page = 1}
    />
  </div>
  <div class="library">
    <TopicFilter
      counts={@shelf.topics}
      chosen={@topic}
      on.choose={
        @topic = value
        @page = 1
      }
    />
    <div class="stack">
      <div class="row">
        <h2 role="status">{@shelf.total.with_noun("answer", "answers")}</h2>
        <select class="end" aria-label="Order" value={edit @order} on.change={@page = 1}>
          <option value="most_helpful">"Most helpful first"</option>
          <option value="newest">"Newest first"</option>
        </select>
      </div>
      for answer in @shelf.answers { <AnswerCard answer={answer}/> }
      if @shelf.total == 0 {
        <div class="empty">
          <Icon name={icons.book_open}/>
          <p>
            if @search.is_blank() {
              "Nothing has been published here yet."
            } else {
              "No answer here has all of those words."
            }
          </p>
          <a class="button primary" href="/ask">"Ask an adviser"</a>
        </div>
      }
      if @shelf.page_count > 1 {
        <Pagination page={@shelf.page} page_count={@shelf.page_count} on.change={@page = value}/>
      }
    </div>
  </div>
}

view TopicFilter(counts: List<TopicCount>, chosen: Topic?, on.choose: Topic?) {
  <div class="topics" role="group" aria-label="Topics">
    <button class="plain" aria-pressed={chosen is none} on.click={on.choose(none)}>
      <Icon name={icons.book_open}/>
      "All topics "
      <small>"{counts.sum(it => it.count)}"</small>
    </button>
    for counted in counts {
      <button
        class="plain"
        aria-pressed={chosen == counted.topic}
        on.click={on.choose(counted.topic)}
      >
        <Icon name={topic_icon(counted.topic)}/>
        "{counted.topic.label} "
        <small>"{counted.count}"</small>
      </button>
    }
  </div>
}

view AnswerCard(answer: Shared) {
  <article class="card answer-card">
    <h3><a href="/answers/{answer.id}">{answer.wording.question}</a></h3>
    <p>{answer.wording.answer}</p>
    <div class="row"><TopicBadge topic={answer.wording.topic}/><Byline answer={answer}/></div>
  </article>
}
