// Sorts one subject's events into episodes, by a table of rules.

pub module

import ./core/conditions
import ./core/events

pub type Event = events.Event

pub type Condition = conditions.Condition
pub type Field = conditions.Field
pub type Anchor = conditions.Anchor
