.detail { display: block }
