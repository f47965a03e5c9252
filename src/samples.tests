// Helpers that several modules' tests share.
import time { Date }
import ./budget { Budget }
import ./budget_file
import ./model { Model }
import ./money { Money }
import ./outlook { Outlook }
import ./plan { Plan }

pub fn date(text: Str) -> Date { Date.parse(text) else panic("a test's date is valid") }

// Reads a budget that starts on Thursday 7 January 2027.
pub fn budget_of(cash: Money, lines: [Str]) -> Budget {
  budget_file.parse("start 2027-01-07\ncash {cash}\n{lines.join("\n")}") catch _ {
    panic("a test's budget is valid")
  }
}

// Has the program read the budget file that a model writes.
pub fn budget_for(model: Model) -> Budget {
  budget_file.parse(model.text()) catch _ { panic("a model's budget is valid") }
}

pub fn outlook_for(model: Model) -> Outlook { Outlook.of(budget_for(model)) }

pub fn planned_for(model: Model) -> Outlook { Outlook.planned(budget_for(model)) }

pub fn plan_in(outlook: Outlook) -> Plan {
  :plan(chosen) = outlook.advice else panic("it's planned")
  chosen
}
