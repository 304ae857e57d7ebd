.record small { white-space: normal }
