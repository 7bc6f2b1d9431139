To say where a service runs, write <code>[[Runs on::Some server]]</code> in a sentence.
