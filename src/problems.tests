pub const unclosed = "a quote isn't closed on this line, and each row has to be one line"
