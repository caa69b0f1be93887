// What the server saves, and the rules that it follows. Rows are held in memory, and each change is
// synced to a log on disk before the reply is sent.
import server/members
import server/saved_state
import server/store
import ./company { Company }
import ./diaries { Diaries }
import ./disablings { Disablings }
import ./forum { Forum }
import ./roles { Role }
import ./rules/account_rules
import ./rules/answer_rules
import ./rules/diary_rules
import ./rules/limit_rules
import ./rules/post_rules
import ./rules/report_rules
import ./rules/strike_rules
import ./rules/thread_rules

pub type State {
  pub forum: Forum = Forum {},
  pub diaries: Diaries = Diaries(),
  pub disablings: Disablings = Disablings(),
  pub company: Company = Company {},
  pub closed: store.Table<Text, ()> = store.Table(),  // the accounts that are closed for good
}

pub State is store.Tables { disablings as "lockouts" }  // the name that it was first saved under

pub const database = saved_state.Database<State>.new()

// Users sign in with an email address that they've shown is theirs. Their session is in a cookie.
pub const store_options: saved_state.Options = saved_state.Options {
  members: members.Options {
    token_transport: :cookie,
    names: :confirmed_emails,
    top_role: Role.admin.rank,  // so that an admin who leaves can be removed by another
  },
}

pub State is saved_state.Stored {
  keeps_members = true
  keeps_jobs = true
  staff_role = Role.admin.rank  // Only admins may call an export that takes `Staff`.

  // This runs after every change, and if a rule is broken, nothing is saved. Each `proved require`
  // has `stet prove` show that no mutation ever breaks that rule.
  fn rules(before: State, after: State, edit tx: saved_state.Tx) {
    own_diary = tx.keeps_rule(
      "nobody writes in another's diary",
      after.diaries.others_are_untouched(before.diaries, tx),
    )
    proved require own_diary

    one_alias = tx.keeps_rule(
      "a person keeps one alias throughout a thread",
      diary_rules.aliases_are_kept(before, after, tx),
    )
    proved require one_alias

    unused_alias = tx.keeps_rule(
      "a new alias has never been used",
      diary_rules.new_aliases_are_unused(before, after, tx),
    )
    proved require unused_alias

    signed = tx.keeps_rule(
      "a post is signed with its writer's alias",
      diary_rules.posts_are_signed_by_their_writer(before, after, tx),
    )
    proved require signed

    not_rewritten =
      tx.keeps_rule("nobody rewrites a post", post_rules.nothing_is_rewritten(before, after))
    proved require not_rewritten

    judged_fairly = tx.keeps_rule(
      "only a moderator who didn't write a post judges it",
      strike_rules.only_moderators_judge(before, after, tx),
    )
    proved require judged_fairly

    counted_once = tx.keeps_rule(
      "a post's strike is only counted once",
      strike_rules.strikes_keep_their_date(before, after, tx),
    )
    proved require counted_once

    pause_holds = tx.keeps_rule(
      "nobody posts while they're paused",
      strike_rules.the_paused_do_not_post(before, after, tx),
    )
    proved require pause_holds

    contested_once = tx.keeps_rule(
      "only its writer contests a strike, and only once",
      strike_rules.only_writers_contest(before, after, tx),
    )
    proved require contested_once

    stays_lifted = tx.keeps_rule(
      "a lifted strike stays lifted",
      strike_rules.lifted_strikes_stay_lifted(before, after),
    )
    proved require stays_lifted

    reasons_stand = tx.keeps_rule(
      "nobody rewrites or drops a strike's reason",
      strike_rules.reasons_are_kept(before, after),
    )
    proved require reasons_stand

    rulings_stand = tx.keeps_rule(
      "a ruling has its true date, and only a lift replaces it",
      strike_rules.rulings_are_kept(before, after, tx),
    )
    proved require rulings_stand

    reports_heard = tx.keeps_rule(
      "only a moderator who didn't write a post clears its reports",
      report_rules.only_moderators_clear_reports(before, after, tx),
    )
    proved require reports_heard

    reports_wait = tx.keeps_rule(
      "a report stays open until it's dismissed, or a reason names its rule",
      report_rules.reports_stay_open(before, after),
    )
    proved require reports_wait

    own_withdrawal = tx.keeps_rule(
      "only its writer withdraws a post",
      post_rules.only_writers_withdraw(before, after, tx),
    )
    proved require own_withdrawal

    stays_withdrawn = tx.keeps_rule(
      "a withdrawn post stays withdrawn",
      post_rules.withdrawn_posts_stay_withdrawn(before, after),
    )
    proved require stays_withdrawn

    hidden_fairly = tx.keeps_rule(
      "only a moderator who didn't write a post hides or restores it",
      post_rules.only_moderators_hide(before, after, tx),
    )
    proved require hidden_fairly

    agreed_once = tx.keeps_rule(
      "a person counts once among those who agree",
      post_rules.agreements_count_once(before, after, tx),
    )
    proved require agreed_once

    said_once = tx.keeps_rule(
      "a person gives a post one report and one reason at most",
      report_rules.reports_and_reasons_count_once(before, after, tx),
    )
    proved require said_once

    marks_stay = tx.keeps_rule(
      "a diary keeps its marks for reports and strikes",
      diary_rules.marks_are_kept(before, after, tx),
    )
    proved require marks_stay

    upheld_fairly = tx.keeps_rule(
      "a strike is only upheld after its contest, and a wait for a second opinion",
      strike_rules.upholding_waits_for_the_contest(before, after, tx),
    )
    proved require upheld_fairly

    only_hours = tx.keeps_rule(
      "the time of what's said in a thread is only saved to the hour",
      thread_rules.only_hours_are_saved(before, after),
    )
    proved require only_hours

    no_flood = tx.keeps_rule(
      "nobody adds over 200 posts or 50 reports in a day",
      limit_rules.nobody_floods(before, after, tx),
    )
    proved require no_flood

    had_room = tx.keeps_rule(
      "a thread that shows 1,000 posts takes no reply",
      limit_rules.full_threads_take_no_replies(before, after),
    )
    proved require had_room

    notice_stays = tx.keeps_rule(
      "a notice stays until its owner dismisses it, and doesn't come back",
      account_rules.only_owners_dismiss(before, after, tx),
    )
    proved require notice_stays

    closed_for_good = tx.keeps_rule(
      "only its owner closes an account, unless they're an admin, and it stays closed",
      account_rules.only_owners_close(before, after, tx),
    )
    proved require closed_for_good

    appointed = tx.keeps_rule(
      "only an admin changes an office",
      answer_rules.only_admins_give_offices(before, after, tx),
    )
    proved require appointed

    answer_signed = tx.keeps_rule(
      "an answer is signed with its writer's own address and office",
      answer_rules.answers_are_signed_by_their_writer(before, after, tx),
    )
    proved require answer_signed

    answer_stands = tx.keeps_rule(
      "nobody rewrites or withdraws an answer",
      answer_rules.answers_are_kept(before, after),
    )
    proved require answer_stands

    answer_had_room = tx.keeps_rule(
      "a thread only takes an answer while it shows its opening post, and fewer than 20",
      limit_rules.answers_need_room(before, after),
    )
    proved require answer_had_room

    answer_hidden_fairly = tx.keeps_rule(
      "only a moderator who didn't write an answer hides or restores it",
      answer_rules.only_moderators_hide(before, after, tx),
    )
    proved require answer_hidden_fairly

    answer_reports_wait = tx.keeps_rule(
      "a person reports an answer once, and only a moderator who didn't write it dismisses that",
      report_rules.answer_reports_count_once_and_stay_open(before, after, tx),
    )
    proved require answer_reports_wait

    by_starter = tx.keeps_rule(
      "only its starter asks about a thread or resolves it, while its opening post is shown",
      thread_rules.only_starters_signal(before, after, tx),
    )
    proved require by_starter

    was_answered = tx.keeps_rule(
      "a thread is only resolved while it's answered",
      thread_rules.only_answered_threads_are_resolved(before, after),
    )
    proved require was_answered
  }
}
