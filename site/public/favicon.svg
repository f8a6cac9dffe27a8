<svg xmlns="http://www.w3.org/2000/svg" viewBox="0 0 24 24"><circle cx="8" cy="8" r="7" fill="#e8590c"/><rect x="11" y="11" width="12" height="12" rx="2.5" fill="#3b5bdb"/></svg>
