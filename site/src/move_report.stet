// What came of the latest change, if that was a regrouping.
import ./rules/impact { Impact }

pub data Report { title: Text, impact: Impact }

pub var shown: Report? = none

pub fn show(report: Report) { @shown = report }

pub fn close() { @shown = none }
