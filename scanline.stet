// Fills a display's scanlines with test patterns, one line at a time.
