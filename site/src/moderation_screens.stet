// The moderators' queue, their log of strikes, and the case of one post or answer.
import icons { Icon }
import extra/data_table { DataTable }
import widgets/tabs
import ../../src/desk { LogRow }
import ./case_card { AnswerCaseCard, CaseCard }
import ./layout { Shell }
import ./moderating { case_address }
import ./parts { Day }

type Tab = queue | log

view ModerationScreen(edit tab: Tab = :queue) at "/moderation" in Shell {
  live cases = await Server.desk.waiting()
  live answers = await Server.desk.waiting_answers()
  live rows = await Server.desk.log()
  live waiting = @cases.size + @answers.size

  <title>"Moderation"</title>
  <header>
    <hgroup>
      <h1>"Moderation"</h1>
      <p>
        "Judge each post by itself. The forum adds up strikes, and never tells you whose they are."
      </p>
    </hgroup>
  </header>
  <tabs.Tabs id="desk" aria-label="Lists" items={Tab.all} selected={@tab} on.select={@tab = value}>
    view label(item) {
      if item is :queue { "Waiting ({@waiting})" } else { "All strikes" }
    }
  </tabs.Tabs>
  <tabs.Panel id="desk" class="stack">
    if @tab is :log {
      <StrikeLog rows={@rows}/>
    } else {
      if @waiting == 0 { <p class="empty">"Nothing is waiting for a moderator."</p> }
      for case in @cases key case.post.id { <CaseCard case={case}/> }
      for case in @answers { <AnswerCaseCard case={case}/> }
    }
  </tabs.Panel>
}

view StrikeLog(rows: List<LogRow>) {
  live columns = [
    data_table.column("alias", "Alias"),
    data_table.column("title", "Thread"),
    data_table.column("ground", "House rule", filter: true),
    data_table.column("stage", "Status", filter: true),
    data_table.column("given", "Given", searchable: false),
  ]
  live table = data_table.table(rows, row => "{row.thread}/{row.number}", @columns)

  <div class="card">
    <DataTable table={@table} label="Strikes" empty="No strike has been given.">
      view cell(row, field) {
        match field {
          "alias" => <a class="row-link" href={case_address(:post((row.thread, row.number)))}>
            {row.alias}
          </a>
          "stage" => <span class="status {row.stage.tone}">{row.stage.label}</span>
          "given" => <Day at={row.given}/>
          else => "{@table.cell_text(row, field)}"
        }
      }
    </DataTable>
  </div>
}

view CaseScreen(thread: Int, number: Int) at "/moderation/{thread}/{number}" in Shell {
  live case = await Server.desk.case((thread, number))

  <title>"Moderation"</title>
  <div class="thread-heading">
    <a href="/moderation?tab=log" class="back"><Icon name={icons.arrow_left}/>"All strikes"</a>
    <h1>"A post by {@case.post.mask.name}"</h1>
  </div>
  <CaseCard case={@case}/>
}

view AnswerCaseScreen(
  thread: Int,
  number: Int,
) at "/moderation/{thread}/answers/{number}" in Shell {
  live case = await Server.desk.answer_case((thread, number))

  <title>"Moderation"</title>
  <div class="thread-heading">
    <a href="/moderation" class="back"><Icon name={icons.arrow_left}/>"All that's waiting"</a>
    <h1>"An answer from the company"</h1>
  </div>
  <AnswerCaseCard case={@case}/>
}
