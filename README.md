# weighted

A distributed reference counter in which copying a reference splits its weight, so that nodes can pass objects around without telling the owner each time.
