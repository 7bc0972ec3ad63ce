# Flaky Test History

An HTTP service that reads test results across commits and retries, and tells unreliable tests from
real breakage and from runs where the machine failed.
