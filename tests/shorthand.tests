// Lets a test write a player's text on one line, with " / " for each line feed.

import turret { Assembly }

pub fn with_line_feeds(text: Str) -> Text { text.replace(" / ", "\n") }

pub fn assembled(text: Str) -> Assembly { turret.assemble(with_line_feeds(text)) }
