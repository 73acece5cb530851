# doubles

Typed stubs, spies and mocks for Stet tests, held as plain values.
