time,account,kind,id,source,category
2026-11-02T08:10:00Z,acct-17,report,sc-901,spamcop,spam
2026-11-02T11:45:00Z,acct-42,report,ax-310,abusix,spam
2026-11-03T06:00:00Z,acct-17,report,ax-322,abusix,spam
2026-11-03T09:30:00Z,acct-17,report,sc-901,helpdesk,spam
2026-11-04T14:20:00Z,acct-17,report,ce-77,cert,botnet
2026-11-04T16:00:00Z,acct-17,warning,,desk,
2026-11-05T10:00:00Z,acct-17,report,sc-930,spamcop,spam
2026-11-05T12:00:00Z,acct-42,warning,,desk,
2026-11-09T07:15:00Z,acct-17,report,ax-371,abusix,spam
2026-11-20T13:00:00Z,acct-58,report,nc-12,netcraft,phishing
