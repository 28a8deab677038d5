# previews

A daemon that renders the pages of a textbook for its proofreaders' viewers, over a Unix socket.
