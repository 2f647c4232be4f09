// Sorts one subject's events into episodes, by a table of rules.

pub module

import ./core/conditions
import ./core/events
import ./core/rules

pub type Event = events.Event

pub type Condition = conditions.Condition
pub type Field = conditions.Field
pub type Anchor = conditions.Anchor

pub type Rule = rules.Rule
pub type Action = rules.Action
pub type Window = rules.Window
pub type Rules = rules.Rules
pub type InvalidRules = rules.InvalidRules
