{
  "inactivity": "30d",
  "campaigns": {
    "brand-search": {
      "network": "Findr", "click_window": "7d", "view_window": "0s",
      "new_fee": "3.00"
    },
    "spring-feed": {
      "network": "Chatter", "click_window": "7d", "view_window": "1d",
      "new_fee": "2.50", "revenue_share": 10
    },
    "come-back": {
      "network": "Reelio", "click_window": "3d", "view_window": "1d", "priority": 1,
      "win_back_fee": "1.00", "revenue_share": 20, "share_window": "7d", "monthly_cap": "4.00"
    }
  }
}
