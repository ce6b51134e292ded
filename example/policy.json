{
  "inactivity": "30d",
  "campaigns": {
    "brand-search": {"network": "Findr", "click_window": "7d", "view_window": "0s"},
    "spring-feed": {"network": "Chatter", "click_window": "7d", "view_window": "1d"},
    "come-back": {"network": "Reelio", "click_window": "3d", "view_window": "1d", "priority": 1}
  }
}
