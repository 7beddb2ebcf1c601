// The rows that run over several lines, which she has to look at before going on.
