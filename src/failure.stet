// One failed test of a night.

// `path` is the file that it was read from, as that's shown. A JUnit report has many failures, and
// `test` says which this is. A file of output has just one, and names no test.
pub data Failure { path: Text, test: Test? = none, output: List<u8> }

// A report's failures with one name are numbered from 1.
pub data Test { name: Text, number: Int }
