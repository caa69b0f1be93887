// What a moderator can do to a post or an answer alike.
import calls { Seen }
import ../../share/house_rules { Ground }
import ../../share/targets { Target }
import ../../src/moderation
import ../../src/reports

// These are the addresses of the two cases in moderation_screens.stet.
pub fn case_address(target: Target) -> Href {
  match target {
    :post((thread, number)) => "/moderation/{thread}/{number}"
    :answer((thread, number)) => "/moderation/{thread}/answers/{number}"
  }
}

pub fn set_hidden(target: Target, is_hidden: Bool) {
  match target {
    :post(id) => await Server.moderation.set_hidden(id, is_hidden)
    :answer(id) => await Server.moderation.set_answer_hidden(id, is_hidden)
  }
}

pub fn dismiss_reports(target: Target, seen: Seen<List<Ground>>) {
  match target {
    :post(id) => await Server.reports.dismiss(id, seen)
    :answer(id) => await Server.reports.dismiss_for_answer(id, seen)
  }
}
