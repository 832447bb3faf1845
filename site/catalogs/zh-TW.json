{
  "deps/extra/data_table/data_table.Say.table_search: Search": "搜尋",
  "deps/extra/data_table/data_table.Say.table_filter: Filter by {column}": "依{column}篩選",
  "deps/extra/data_table/data_table.Say.table_filter_in_use: Filter by {column} ({count, number})": "依{column}篩選（{count, number}）",
  "deps/extra/data_table/data_table.Say.table_yes: Yes": "是",
  "deps/extra/data_table/data_table.Say.table_no: No": "否",
  "deps/extra/data_table/data_table.Say.table_number: {n, number}": "{n, number}",
  "deps/extra/data_table/data_table.Say.table_reset: Reset": "重設",
  "deps/extra/data_table/data_table.Say.table_columns: Columns": "欄位",
  "deps/extra/data_table/data_table.Say.table_resize: Resize {column}": "調整{column}的寬度",
  "deps/extra/data_table/data_table.Say.table_sort: Sort by": "排序方式",
  "deps/extra/data_table/data_table.Say.table_unsorted: Default order": "預設順序",
  "deps/extra/data_table/data_table.Say.table_ascending: {column}, ascending": "{column}，遞增",
  "deps/extra/data_table/data_table.Say.table_descending: {column}, descending": "{column}，遞減",
  "deps/extra/data_table/data_table.Say.table_sort_rank: {column}, sort {rank, number}": "{column}，第 {rank, number} 排序",
  "deps/extra/data_table/data_table.Say.table_blank: (blank)": "（空白）",
  "deps/extra/data_table/data_table.Say.table_loading: Loading…": "載入中…",
  "deps/extra/data_table/data_table.Say.table_no_rows: Nothing here yet": "目前沒有資料",
  "deps/extra/data_table/data_table.Say.table_no_matches: No results": "找不到結果",
  "deps/extra/data_table/data_table.Say.table_no_matches_hint: Try other words, or fewer filters.": "請換個關鍵字，或減少篩選條件。",
  "deps/extra/data_table/data_table.Say.table_clear_filters: Clear filters": "清除篩選",
  "deps/extra/data_table/data_table.Say.table_select_row: Select {row}": "選取 {row}",
  "deps/extra/data_table/data_table.Say.table_select_page: Select all rows shown": "選取顯示的所有列",
  "deps/extra/data_table/data_table.Say.table_select_all: Select all {total, number}": "選取全部 {total, number} 筆",
  "deps/extra/data_table/data_table.Say.table_selected: {count, number} of {total, number} selected": "已選取 {count, number} 筆，共 {total, number} 筆",
  "deps/extra/data_table/data_table.Say.table_clear_selection: Clear selection": "取消選取",
  "deps/extra/data_table/data_table.Say.table_showing: {first, number}–{last, number} of {total, number}": "第 {first, number}–{last, number} 筆，共 {total, number} 筆",
  "deps/extra/data_table/data_table.Say.table_page_size: Rows per page": "每頁筆數",
  "deps/extra/data_table/pagination.Say.pagination_pages: Pages": "分頁",
  "deps/extra/data_table/pagination.Say.pagination_page: Page {page, number}": "第 {page, number} 頁",
  "deps/extra/data_table/pagination.Say.pagination_number: {page, number}": "{page, number}",
  "deps/extra/data_table/pagination.Say.pagination_previous: Previous page": "上一頁",
  "deps/extra/data_table/pagination.Say.pagination_next: Next page": "下一頁",
  "site/src/account_screen.Say.your_account: Your account": "我的帳號",
  "site/src/account_screen.Say.back: Back": "返回",
  "site/src/account_screen.Say.name: Name": "姓名",
  "site/src/check_in_dialog.Say.name: Guest's name": "住客姓名",
  "site/src/people_screen.Say.name: Name": "姓名",
  "site/src/account_screen.Say.rename: Change name": "更改姓名",
  "site/src/account_screen.Say.renamed: Your name has been changed.": "姓名已更改。",
  "site/src/account_screen.Say.old_password: Current password": "目前的密碼",
  "site/src/account_screen.Say.new_password: New password": "新密碼",
  "site/src/account_screen.Say.change: Change password": "更改密碼",
  "site/src/daily_errands.Say.change: Change": "更改",
  "site/src/errand_buttons.Say.change: Change time": "改時間",
  "site/src/account_screen.Say.changed: Your password has been changed.": "密碼已更改。",
  "site/src/add_errand.Say.add_errand: Add an errand": "新增事項",
  "site/src/add_errand.Say.what: What to bring": "要送什麼",
  "site/src/add_errand.Say.rooms: Rooms": "房間",
  "site/src/add_errand.Say.room_hint: Type a room number or a guest's name": "輸入房號或住客姓名",
  "site/src/add_errand.Say.all_rooms: All rooms": "所有房間",
  "site/src/add_errand.Say.daily: Every day from then on": "從這天起每天重複",
  "site/src/quiet_hours.Say.daily: Quiet hours every day": "每日勿擾時段",
  "site/src/add_errand.Say.add: Add": "新增",
  "site/src/quiet_hours.Say.add: Add quiet hours": "新增勿擾時段",
  "site/src/add_errand.Say.added: Added: {item}": "已新增：{item}",
  "site/src/app.Say.go_to_start: Go to the start": "回到首頁",
  "site/src/board_screen.Say.board: Board": "看板",
  "site/src/board_screen.Say.time_now: It's {time} in Taiwan": "現在是台灣時間 {time}",
  "site/src/board_screen.Say.no_rooms: Nobody is checked in yet. Check a guest in under Rooms.": "目前沒有住客。請到「房間」辦理入住。",
  "site/src/rooms_screen.Say.no_rooms: Nobody is checked in yet.": "目前沒有住客。",
  "site/src/check_in_dialog.Say.title: Check in a guest": "辦理入住",
  "site/src/sign_in.Say.title: Fewer Knocks on the Door": "少敲幾次門",
  "site/src/check_in_dialog.Say.email: Her email": "住客的電子郵件",
  "site/src/people_screen.Say.email: Email": "電子郵件",
  "site/src/reset_screens.Say.email: Email": "電子郵件",
  "site/src/sign_in.Say.email: Email": "電子郵件",
  "site/src/check_in_dialog.Say.invitation: If she's new here, she'll be mailed a link to choose a password.": "第一次入住的住客會收到設定密碼的連結。",
  "site/src/check_in_dialog.Say.room_number: Room number": "房號",
  "site/src/check_in_dialog.Say.routine: Start with the daily meals, fresh linens and trash pickup": "先排入每日三餐、換床單與收垃圾",
  "site/src/check_in_dialog.Say.check_in: Check in": "入住",
  "site/src/rooms_screen.Say.check_in: Check in a guest": "辦理入住",
  "site/src/claimed_card.Say.done: Done": "完成",
  "site/src/my_room_screen.Say.done: Done": "完成",
  "site/src/overview.Say.done: Done": "完成",
  "site/src/visit_list.Say.done: Done ({count})": "已完成（{count}）",
  "site/src/claimed_card.Say.done_named: Room {room} at {time} is done": "完成 {room} 房 {time} 的到房",
  "site/src/undoing.Say.is_done: Room {room} at {time} is done.": "{room} 房 {time} 的到房已完成。",
  "site/src/claimed_card.Say.hand_back: Hand back": "退回",
  "site/src/claimed_card.Say.hand_back_named: Hand back room {room} at {time}": "退回 {room} 房 {time} 的到房",
  "site/src/claimed_card.Say.undo: Undo": "復原",
  "site/src/claimed_card.Say.undo_named: Undo room {room} at {time}": "復原 {room} 房 {time} 的到房",
  "site/src/undoing.Say.undo: Undo": "復原",
  "site/src/undoing.Say.on_round: Room {room} at {time} is back on your round.": "{room} 房 {time} 的到房已回到您的行程。",
  "site/src/undoing.Say.on_board: The errands for room {room} are back on the board.": "{room} 房的事項已退回看板。",
  "site/src/claimed_card.Say.you: You": "我",
  "site/src/visit_parts.Say.late: Late": "已逾時",
  "site/src/claimed_card.Say.called_off: Don't knock. The guest has set quiet hours over this visit, so its errands are back on the board.": "請勿敲門。住客已將這個時間設為勿擾，這些事項已退回看板。",
  "site/src/staff_bar.Say.called_off: Don't knock at room {room}: a visit of yours was called off for quiet hours.": "請勿敲 {room} 房的門：您認領的到房已因勿擾時段取消。",
  "site/src/staff_bar.Say.several: Don't knock at rooms {rooms}: your visits there were called off for quiet hours.": "請勿敲 {rooms} 房的門：您在這幾間認領的到房已因勿擾時段取消。",
  "site/src/staff_bar.Say.offers: There's more to take along to {count, plural, one {room} other {rooms}} {rooms}. See My round.": "有 {count} 間房還有事項可以一起帶去：{rooms}。請查看「我的行程」。",
  "site/src/claimed_card.Say.already_been: I'd already been": "我已經送過了",
  "site/src/claimed_card.Say.dismiss: Got it": "知道了",
  "site/src/claimed_card.Say.also_fits: Also fits this visit": "可順道處理",
  "site/src/offers.Say.heading: {count, plural, one {# errand is} other {# errands are}} waiting to be taken along": "{count} 個事項等待一起帶去",
  "site/src/offers.Say.waiting_for: Waiting for {staff} at {time}": "等待 {staff} 確認於 {time} 一起帶去",
  "site/src/offers.Say.take_along: Take along": "一起帶去",
  "site/src/offers.Say.take_along_named: Take {item} along to room {room}": "把{item}一起帶去 {room} 房",
  "site/src/daily_errands.Say.heading: Every day": "每日事項",
  "site/src/errand_chart.Say.heading: Errands and their windows": "事項與可送時段",
  "site/src/flags.Say.heading: {count, plural, one {# errand has} other {# errands have}} no permitted time": "{count} 個事項沒有可敲門的時間",
  "site/src/daily_errands.Say.none_yet: This room has no daily errands.": "這間房沒有每日事項。",
  "site/src/daily_errands.Say.change_named: Change {item} for every day": "更改每天的{item}",
  "site/src/errand_buttons.Say.change_named: Change the time of {item} for room {room}": "更改 {room} 房{item}的時間",
  "site/src/daily_errands.Say.stop: Stop": "停止",
  "site/src/daily_errands.Say.stop_named: Stop bringing {item} every day": "停止每天的{item}",
  "site/src/daily_errands.Say.stop_question: Stop bringing {item} every day?": "要停止每天的{item}嗎？",
  "site/src/daily_errands.Say.save: Save": "儲存",
  "site/src/day_picker.Say.day_before: Day before": "前一天",
  "site/src/day_picker.Say.day_after: Day after": "後一天",
  "site/src/errand_buttons.Say.remove: Remove": "移除",
  "site/src/quiet_hours.Say.remove: Remove {hours}": "移除 {hours}",
  "site/src/errand_buttons.Say.remove_named: Remove {item} for room {room}": "移除 {room} 房的{item}",
  "site/src/errand_buttons.Say.remove_question: Remove {item} for room {room}?": "要移除 {room} 房的{item}嗎？",
  "site/src/errand_buttons.Say.only_this_day: This is a daily errand, and its other days stay as they are.": "這是每日事項，其他日子不受影響。",
  "site/src/errand_chart.Say.no_errands: This room has no errands on this day.": "這間房當天沒有事項。",
  "site/src/flags.Say.quiet_hours: Only quiet hours are left in its window": "剩下的可送時段都是勿擾時間",
  "site/src/flags.Say.overdue: Its window has closed": "可送時段已過",
  "site/src/flags.Say.missed: Missed on {day}": "{day}未完成",
  "site/src/form_dialog.Say.cancel: Cancel": "取消",
  "site/src/hand_back_day.Say.own: Hand back my day ({day})": "退回我整天的到房（{day}）",
  "site/src/hand_back_day.Say.others: Hand back {staff}'s day ({day})": "退回 {staff} 整天的到房（{day}）",
  "site/src/hand_back_day.Say.question: Hand back {count, plural, one {# visit} other {# visits}}?": "要退回 {count} 次到房嗎？",
  "site/src/hand_back_day.Say.note: That's all that {staff} still has claimed ({day}). The errands go back on the board.": "這是 {staff} 仍認領中的所有到房（{day}）。其中的事項會退回看板。",
  "site/src/hand_back_day.Say.hand_back: Hand back": "退回",
  "site/src/layout.Say.app_name: Fewer Knocks": "少敲幾次門",
  "site/src/layout.Say.sign_in_again: Sign in again": "重新登入",
  "site/src/layout.Say.sign_out: Sign out": "登出",
  "site/src/my_room_screen.Say.my_room: My room": "我的房間",
  "site/src/my_room_screen.Say.not_checked_in: You don't have a room at the moment. It will show here once the front desk checks you in.": "您目前沒有房間。櫃檯為您辦理入住後，就會顯示在這裡。",
  "site/src/my_room_screen.Say.quiet_now: It's quiet time": "勿擾中",
  "site/src/my_room_screen.Say.next_knock: Next knock at {time}": "下次敲門：{time}",
  "site/src/rooms_screen.Say.next_knock: Next knock today": "今天下次敲門",
  "site/src/my_room_screen.Say.next_knock_tomorrow: Next knock tomorrow at {time}": "下次敲門：明天 {time}",
  "site/src/my_room_screen.Say.no_knocks: No more knocks are planned for today or tomorrow": "今明兩天沒有其他敲門安排",
  "site/src/my_room_screen.Say.may_knock: Someone may still knock": "仍可能有人來敲門",
  "site/src/my_room_screen.Say.late: {staff} is late with {items}, due at {time}.": "{staff} 遲到了：{items}，原訂 {time}。",
  "site/src/my_room_screen.Say.late_since: {staff} is late with {items}, due at {time} on {day}.": "{staff} 遲到了：{items}，原訂 {day} {time}。",
  "site/src/my_room_screen.Say.nothing_planned: Nothing is planned.": "沒有安排。",
  "site/src/my_room_screen.Say.may_move: An expected time can still change, but never into your quiet hours.": "預計時間仍可能調整，但不會排進您的勿擾時段。",
  "site/src/my_room_screen.Say.expected: Expected": "預計",
  "site/src/my_room_screen.Say.claimed: {staff} is coming": "{staff} 會過來",
  "site/src/overview.Say.claimed: Claimed": "已認領",
  "site/src/suggestion_card.Say.claimed: Room {room} at {time} is on your round.": "已認領 {room} 房 {time} 的到房。",
  "site/src/visit_list.Say.claimed: Claimed ({count})": "已認領（{count}）",
  "site/src/my_room_screen.Say.blocked: Your quiet hours leave no time for: {items}. Staff can see this, and can find another time.": "因為勿擾時段，以下項目沒有時間可送：{items}。工作人員看得到，可以另外安排時間。",
  "site/src/overview.Say.errands: Errands": "事項",
  "site/src/overview.Say.visits: Visits": "到房次數",
  "site/src/overview.Say.saved: Knocks saved": "少敲的次數",
  "site/src/overview.Say.resting: Resting now": "休息中",
  "site/src/overview.Say.suggested: Suggested": "建議",
  "site/src/overview.Say.quiet: Quiet hours": "勿擾時段",
  "site/src/track.Say.quiet: Quiet from {from} to {until}": "{from} 至 {until} 勿擾",
  "site/src/words.Say.quiet: Quiet on this day: {times}": "當天勿擾：{times}",
  "site/src/people_screen.Say.people: People": "人員",
  "site/src/people_screen.Say.about: A guest gets her account when she's checked in.": "住客的帳號會在辦理入住時建立。",
  "site/src/people_screen.Say.role: Role": "身分",
  "site/src/people_screen.Say.status: Status": "狀態",
  "site/src/people_screen.Say.actions: Actions": "操作",
  "site/src/people_screen.Say.guest: Guest": "住客",
  "site/src/people_screen.Say.staff: Staff": "工作人員",
  "site/src/people_screen.Say.manager: Manager": "主管",
  "site/src/people_screen.Say.invited: Invited": "已邀請",
  "site/src/people_screen.Say.disabled: Disabled": "已停用",
  "site/src/people_screen.Say.invite_staff: Invite staff": "邀請工作人員",
  "site/src/people_screen.Say.invite: Invite": "邀請",
  "site/src/people_screen.Say.manager_warning: A manager can demote or disable any other manager, including you.": "主管可以調降或停用其他主管，包括您在內。",
  "site/src/people_screen.Say.sent: An invitation is on its way to {email}.": "邀請函正寄往 {email}。",
  "site/src/reset_screens.Say.sent: If that address has an account, a link is on its way. We send at most one every ten minutes. If your invitation has expired, ask to be invited again.": "如果這個信箱有帳號，連結很快就會寄到，每十分鐘最多寄一次。若邀請已過期，請櫃檯重新邀請。",
  "site/src/people_screen.Say.more: More for {email}": "{email} 的更多操作",
  "site/src/room_menu.Say.more: More for room {room}": "{room} 房的更多操作",
  "site/src/people_screen.Say.make: Change role to {role}": "將身分改為{role}",
  "site/src/people_screen.Say.make_question: Change the role of {name} to {role}?": "要將 {name} 的身分改為{role}嗎？",
  "site/src/people_screen.Say.role_note: Staff and managers can see every room. Guests see only their own.": "工作人員與主管看得到所有房間，住客只看得到自己的房間。",
  "site/src/people_screen.Say.change_role: Change role": "更改身分",
  "site/src/people_screen.Say.invite_again: Invite again": "重新邀請",
  "site/src/people_screen.Say.withdraw: Withdraw the invitation": "撤回邀請",
  "site/src/people_screen.Say.enable: Enable": "啟用",
  "site/src/people_screen.Say.disable: Disable": "停用",
  "site/src/quiet_hours.Say.rest_now: Rest now": "現在休息",
  "site/src/quiet_hours.Say.rest_hint: Nobody will be sent to knock, starting now.": "從現在起，不會安排任何人敲門。",
  "site/src/quiet_hours.Say.minutes: {count, plural, one {# minute} other {# minutes}}": "{count} 分鐘",
  "site/src/quiet_hours.Say.hours: {count, plural, one {# hour} other {# hours}}": "{count} 小時",
  "site/src/quiet_hours.Say.resting_until: You're resting until {time}.": "您將休息到 {time}。",
  "site/src/quiet_hours.Say.end_rest: I'm up now": "我起來了",
  "site/src/quiet_hours.Say.none_set: You haven't set any, so staff may knock at any time.": "您還沒有設定，工作人員隨時可能敲門。",
  "site/src/quiet_hours.Say.from: From": "開始",
  "site/src/quiet_hours.Say.until: Until": "結束",
  "site/src/reset_screens.Say.forgot: Forgot your password?": "忘記密碼？",
  "site/src/reset_screens.Say.send_link: Send a link": "寄送連結",
  "site/src/reset_screens.Say.choose: Choose a password": "設定密碼",
  "site/src/reset_screens.Say.is_set: Your password has been set.": "密碼已設定。",
  "site/src/reset_screens.Say.sign_in: Sign in with it": "用新密碼登入",
  "site/src/sign_in.Say.sign_in: Sign in": "登入",
  "site/src/reset_screens.Say.password: Password": "密碼",
  "site/src/reset_screens.Say.set_password: Set password": "確認密碼",
  "site/src/reset_screens.Say.new_link: Get a new link": "重新取得連結",
  "site/src/room_menu.Say.move: Move to another room": "換房",
  "site/src/room_menu.Say.move_title: Move {guest} to another room": "為 {guest} 換房",
  "site/src/room_menu.Say.move_note: Her errands, visits and quiet hours go with her.": "她的事項、到房安排與勿擾時段都會一併轉移。",
  "site/src/room_menu.Say.check_out: Check out": "退房",
  "site/src/room_menu.Say.check_out_question: Check {guest} out of room {room}?": "要為 {room} 房的 {guest} 辦理退房嗎？",
  "site/src/room_menu.Say.check_out_note: Her errands, visits and quiet hours will be deleted. This can't be undone.": "她的事項、到房安排與勿擾時段都會刪除，且無法復原。",
  "site/src/rooms_screen.Say.room: Room": "房號",
  "site/src/words.Say.room: Room {number}": "{number} 房",
  "site/src/rooms_screen.Say.flagged: {count, plural, one {# errand flagged} other {# errands flagged}}": "{count} 個事項待處理",
  "site/src/my_round_screen.Say.my_round: My round": "我的行程",
  "site/src/my_round_screen.Say.trolley: For the trolley today": "今天的推車清單",
  "site/src/my_round_screen.Say.offered: Offered, and not taken along yet": "可順道處理，尚未確認一起帶去",
  "site/src/my_round_screen.Say.nothing: You have no visits to make.": "您目前沒有要去的房間。",
  "site/src/my_round_screen.Say.go_to_board: Claim one on the board": "到看板認領",
  "site/src/round_planner.Say.plan: Plan a round": "規劃行程",
  "site/src/round_planner.Say.title: Plan a round: {day}": "規劃行程：{day}",
  "site/src/round_planner.Say.first_room: First room": "第一間房",
  "site/src/round_planner.Say.last_room: Last room": "最後一間房",
  "site/src/round_planner.Say.from: From": "開始",
  "site/src/round_planner.Say.until: Until": "結束",
  "site/src/round_planner.Say.choose_times: Choose both times, each on a five-minute mark.": "請選擇開始與結束時間，並以五分鐘為單位。",
  "site/src/round_planner.Say.fit: {count, plural, =0 {Nothing fits in those rooms and times.} one {# visit fits.} other {# visits fit.}}": "{count, plural, =0 {這些房間在這段時間內排不進任何到房。} other {可排入 # 次到房。}}",
  "site/src/round_planner.Say.left_out: {count, plural, one {# visit didn't fit, and stays} other {# visits didn't fit, and stay}} on the board.": "有 {count} 次排不進去，會留在看板上。",
  "site/src/round_planner.Say.did_not_fit: Didn't fit": "排不進去的到房",
  "site/src/round_planner.Say.close: Close": "關閉",
  "site/src/round_planner.Say.claim_round: Claim the round": "認領這趟行程",
  "site/src/round_planner.Say.claimed: {count, plural, one {# visit is} other {# visits are}} on your round.": "已認領 {count} 次到房。",
  "site/src/sign_in.Say.pitch: Meals, linens and supplies come together, and never while you're resting.": "餐點、布巾與備品一次送到，不打擾您休息。",
  "site/src/sign_in.Say.by_invitation: New here? The front desk will mail you an invitation.": "第一次使用嗎？櫃檯會寄邀請函給您。",
  "site/src/sign_in.Say.session_ended: Your session has ended.": "您的登入已逾時。",
  "site/src/sign_in.Say.start_over: Start over": "重新開始",
  "site/src/suggestion_card.Say.claim_visit: Claim": "認領",
  "site/src/suggestion_card.Say.claim_named: Claim room {room} at {time}": "認領 {room} 房 {time} 的到房",
  "site/src/suggestion_card.Say.earlier: Earlier": "提早",
  "site/src/suggestion_card.Say.earlier_named: Claim room {room} earlier than {time}": "認領 {room} 房，並提早到 {time} 之前",
  "site/src/suggestion_card.Say.claim_for: Claim for {time}": "認領 {time}",
  "site/src/suggestion_card.Say.no_free_time: You have no free time for this visit.": "您沒有空檔可以安排這次到房。",
  "site/src/timing_fields.Say.day: Day": "日期",
  "site/src/timing_fields.Say.earliest: Earliest": "最早",
  "site/src/timing_fields.Say.latest: Latest": "最晚",
  "site/src/visit_list.Say.to_claim: To claim ({count})": "待認領（{count}）",
  "site/src/visit_list.Say.nothing_to_claim: There's nothing left to claim on this day.": "當天已經沒有待認領的到房。",
  "site/src/visit_list.Say.nothing_here: There are no visits here yet.": "這裡還沒有到房安排。",
  "site/src/words.Say.breakfast: Breakfast": "早餐",
  "site/src/words.Say.lunch: Lunch": "午餐",
  "site/src/words.Say.snack: Afternoon snack": "下午點心",
  "site/src/words.Say.dinner: Dinner": "晚餐",
  "site/src/words.Say.soup: Evening soup": "宵夜湯品",
  "site/src/words.Say.tea: Tea": "茶飲",
  "site/src/words.Say.linens: Fresh linens": "換床單",
  "site/src/words.Say.towels: Towels": "毛巾",
  "site/src/words.Say.laundry: Laundry": "送洗衣物",
  "site/src/words.Say.water: Drinking water": "飲用水",
  "site/src/words.Say.diapers: Diapers": "尿布",
  "site/src/words.Say.toiletries: Toiletries": "盥洗用品",
  "site/src/words.Say.parcel: Parcel": "包裹",
  "site/src/words.Say.trash: Trash pickup": "收垃圾",
  "site/src/words.Say.no_quiet: No quiet hours on this day": "當天沒有勿擾時段",
  "site/src/words.Say.today: Today": "今天",
  "site/src/words.Say.tomorrow: Tomorrow": "明天",
  "document: Fewer Knocks": "少敲幾次門",
  "text: Keep mine": "保留我的",
  "text: Use theirs": "採用對方的",
  "text: This changed while you were editing.": "您編輯時，這筆資料已被更改。",
  "text: This isn't valid.": "內容不正確。",
  "text: Enter a date.": "請輸入日期。",
  "text: Enter a time.": "請輸入時間。",
  "text: Choose one of the options.": "請選擇其中一個選項。",
  "text: Part of this form may not have loaded. Continue anyway?": "表單可能尚未完整載入。仍要繼續嗎？",
  "text: This form hasn't finished loading. Please try again.": "表單尚未載入完成，請再試一次。",
  "text: This page changed before you could answer “{text}”": "您還沒回答「{text}」，頁面就已變動",
  "text: Signing out. Please keep this page open while your changes are sent.": "正在登出。變更送出前，請勿關閉頁面。",
  "text: You're signed out on this device. Waiting for the server.": "已在這部裝置上登出，正在等候伺服器。",
  "text: There's nothing at this address.": "這個網址沒有內容。",
  "text: That wasn't saved, because the server can't be reached. Please try again.": "連不上伺服器，所以沒有儲存。請再試一次。",
  "text: Something wasn't saved, because you were being signed in or out. Please try again.": "因為正在登入或登出，有內容沒有儲存。請再試一次。",
  "text: {reason} An earlier try may have been saved, so please check.": "{reason}先前的嘗試可能已儲存，請確認。",
  "text: Part of it may have been done, so please check.": "可能已完成一部分，請確認。",
  "text: That wasn't saved, because this has changed since you opened it. Please check it and try again.": "這筆資料在您開啟後已變動，所以沒有儲存。請確認後再試一次。",
  "text: A change wasn't kept, because its item has been closed, replaced or removed.": "項目已關閉、取代或移除，所以有一項變更未保留。",
  "text: Waiting for the server. Please keep this page open.": "正在等候伺服器，請勿關閉頁面。",
  "text: This page couldn't be brought up to date. It will keep trying.": "頁面無法更新，將持續重試。",
  "text: It will keep trying.": "將持續重試。",
  "text: That was saved, but this page couldn't be brought up to date. {reason}": "已儲存，但頁面無法更新。{reason}",
  "text: A change made by the previous account may or may not have been saved.": "無法確定前一個帳號的變更是否已儲存。",
  "text: Your last change may not have been saved before you left. Please check.": "您離開前的最後一項變更可能沒有儲存，請確認。",
  "text: Your last change wasn't saved before you left.": "您離開前的最後一項變更沒有儲存。",
  "text: There have been too many tries. Please wait a while, and try again.": "嘗試次數過多，請稍後再試。",
  "text: Your earlier try was saved, so this one wasn't sent. Please check.": "先前的嘗試已儲存，所以這次沒有送出。請確認。",
  "text: Your earlier try may have been saved, so this one wasn't sent. Please check, and try again if you still need to.": "先前的嘗試可能已儲存，所以這次沒有送出。請確認，若有需要再試一次。",
  "text: That didn't get through, and wasn't saved. Please try again.": "沒有送達，也沒有儲存。請再試一次。",
  "text: This page is out of date. Please reload it.": "頁面已過期，請重新載入。",
  "text: That was saved, but this page is out of date. Please reload it.": "已儲存，但頁面已過期。請重新載入。",
  "text: That was saved, but the server's reply was lost. Please reload the page.": "已儲存，但沒有收到伺服器的回覆。請重新載入頁面。",
  "text: The server isn't answering, so your change may not have been saved. This page will keep checking.": "伺服器沒有回應，您的變更可能沒有儲存。頁面將持續確認。",
  "text: The change that this page was checking on was saved after all.": "剛才確認中的變更已儲存。",
  "text: That was the same as your earlier try, so it's been saved only once.": "這次與先前的嘗試相同，所以只儲存一次。",
  "text: The server refused to sign you out, so you may still be signed in.": "伺服器拒絕登出，您可能仍在登入狀態。",
  "text: The server didn't answer. Please try again.": "伺服器沒有回應，請再試一次。",
  "text: You're signed in now. Please try again.": "您已登入，請再試一次。",
  "text: Done": "完成",
  "text: Dismiss": "關閉",
  "text: Enter the year in full.": "請輸入完整的年份。",
  "text: This changed to “{text}” while you were editing.": "您編輯時，這筆資料已改為「{text}」。",
  "text: This page has changed, and your text may not have been saved. You had typed: “{text}”": "頁面已變動，您輸入的內容可能沒有儲存：「{text}」",
  "text: This page changed as it loaded, so nothing was done. Please try again.": "頁面在載入時有變動，所以沒有執行。請再試一次。",
  "text: Some of what you typed was missed while the form was busy. Please check the form before you send it.": "表單忙碌時漏掉了部分輸入，送出前請再檢查。",
  "text: The form was busy, so it didn't take what you typed: “{text}”": "表單忙碌中，沒有收到您輸入的「{text}」",
  "text: The form was busy, so your last press didn't count.": "表單忙碌中，剛才的點按沒有生效。",
  "text: This is required.": "此欄必填。",
  "text: Some changes haven't been saved. Sign out anyway?": "有些變更尚未儲存。仍要登出嗎？",
  "text: That changed just as you pressed it, so nothing was done. Please check it and press again.": "內容在您按下時剛好變動，所以沒有執行。請確認後再按一次。",
  "text: Please sign in.": "請先登入。",
  "text: The server refused that.": "伺服器拒絕了這項操作。",
  "text: Something went wrong.": "發生錯誤。",
  "text: The server can't be reached. Please try again.": "連不上伺服器，請再試一次。",
  "text: This may or may not have been saved. Please check.": "無法確定是否已儲存，請確認。",
  "text: This page did not load fully.": "頁面沒有完整載入。",
  "text: Reload": "重新載入",
  "text: (what you haven't saved will be lost)": "（未儲存的內容將會遺失）",
  "text: What you had typed here has been put back.": "已還原您先前輸入的內容。",
  "text: Enter a name of up to 100 characters.": "請輸入姓名，最多 100 個字。",
  "text: Enter a room number such as 301 or B-12, with up to 8 characters.": "請用半形輸入房號，例如 301 或 B-12，最多 8 個字元。",
  "text: Choose a time on a five-minute mark, such as 10:05.": "時間請以五分鐘為單位，例如 10:05。",
  "text: No matches": "沒有相符的項目",
  "text: Editing": "編輯中",
  "text: Remove": "移除",
  "text: Removed": "已移除",
  "text: Added": "已新增",
  "text: Suggestions": "建議",
  "text: Cancel": "取消",
  "text: OK": "確定",
  "text: Notifications": "通知",
  "text: This browser is too old for this page, so parts of it may not work.": "這個瀏覽器版本太舊，部分功能可能無法使用。",
  "text: A password has to be 1 to 4,096 bytes.": "密碼長度須為 1 至 4,096 個位元組。",
  "text: A service that this site needs isn't available. Please try again.": "網站所需的服務暫時無法使用，請再試一次。",
  "text: A visit needs an errand.": "到房至少要有一個事項。",
  "text: A visit from an earlier day can't be undone.": "今天以前的到房無法復原。",
  "text: A done visit from an earlier day can't be handed back.": "今天以前已完成的到房無法退回。",
  "text: A round can't end before it starts.": "行程的結束時間不能早於開始時間。",
  "text: A round needs a visit.": "行程至少要有一次到房。",
  "text: Check this guest out of her room first.": "請先為這位住客辦理退房。",
  "text: Choose at least one room.": "請至少選擇一間房。",
  "text: Errands can be entered up to two weeks ahead.": "事項最多只能提前兩週登錄。",
  "text: Nothing was claimed. Someone has just claimed the visit to room {room}.": "沒有認領任何到房。{room} 房的到房剛剛已有人認領。",
  "text: Nothing was claimed. The errands for room {room} have changed.": "沒有認領任何到房。{room} 房的事項有變動。",
  "text: Nothing was claimed. The guest in room {room} has checked out.": "沒有認領任何到房。{room} 房的住客已退房。",
  "text: Nothing was claimed. The quiet hours of room {room} now cover {time}.": "沒有認領任何到房。{room} 房已將 {time} 設為勿擾。",
  "text: Nothing was claimed. The time for room {room} has passed.": "沒有認領任何到房。{room} 房的時間已經過了。",
  "text: Nothing was claimed. The time for room {room} is outside the window of one of its errands.": "沒有認領任何到房。{room} 房的時間不在其中一個事項的可送時段內。",
  "text: Nothing was claimed. The visit to room {room} is on a day that isn't on the board yet.": "沒有認領任何到房。{room} 房的到房日期還沒排上看板。",
  "text: Nothing was claimed. You can't go to room {room} at {time}, since you're already due at room {other}.": "沒有認領任何到房。您在 {time} 已經要去 {other} 房，無法同時去 {room} 房。",
  "text: Only the person who claimed a visit can do that.": "只有認領的人可以這麼做。",
  "text: Only the person who claimed a visit, or a manager, can hand it back.": "只有認領的人或主管可以退回。",
  "text: Quiet hours can't end at the time they start.": "勿擾時段的開始與結束時間不能相同。",
  "text: Sign in again first.": "請先重新登入。",
  "text: Someone has just claimed that visit.": "這次到房剛剛已有人認領。",
  "text: That account has been disabled.": "這個帳號已停用。",
  "text: That account is disabled. Enable it under People first.": "這個帳號已停用，請先到「人員」啟用。",
  "text: That account needs a code to sign in, and this page can't take one.": "這個帳號需要驗證碼才能登入，但本頁無法輸入。",
  "text: That address belongs to one of the staff.": "這是工作人員的信箱。",
  "text: That day has passed.": "那一天已經過了。",
  "text: That day isn't on the board yet.": "那一天還沒排上看板。",
  "text: That didn't go through, because this has changed since you saw it. Please check it and try again.": "內容在您查看後已變動，所以沒有執行。請確認後再試一次。",
  "text: That email address already has an account. If it's yours, sign in.": "這個信箱已有帳號。如果是您的，請直接登入。",
  "text: That errand has been changed or removed.": "這個事項已被更改或移除。",
  "text: That errand is in a claimed visit, which has to be handed back first.": "這個事項已有人認領，須先退回該次到房。",
  "text: That errand is no longer waiting.": "這個事項已不在待辦中。",
  "text: That guest has checked out.": "這位住客已退房。",
  "text: That guest is already checked in.": "這位住客已經入住。",
  "text: That isn't a valid email address.": "電子郵件格式不正確。",
  "text: That isn't a valid name or email address.": "名稱或電子郵件格式不正確。",
  "text: That isn't your current password.": "目前的密碼不正確。",
  "text: That isn't your password.": "密碼不正確。",
  "text: That name or email address already has an account.": "這個名稱或信箱已有帳號。",
  "text: That name or email address already has an account. If it's yours, sign in.": "這個名稱或信箱已有帳號。如果是您的，請直接登入。",
  "text: That password is too common.": "這個密碼太常見了。",
  "text: That room already has a guest.": "這間房已有住客。",
  "text: That time has passed.": "那個時間已經過了。",
  "text: That time is outside the window of one of the errands.": "那個時間不在其中一個事項的可送時段內。",
  "text: That visit has been handed back.": "這次到房已被退回。",
  "text: That visit isn't marked done.": "這次到房尚未標為完成。",
  "text: That visit is no longer going ahead.": "這次到房已不會進行。",
  "text: That visit can't be marked done before {time} on its day.": "這次到房要等到當天 {time} 才能標為完成。",
  "text: That visit's errands have changed. Please look at it again.": "這次到房的事項有變動，請重新確認。",
  "text: The guest's quiet hours now cover {time}, so nobody can knock then.": "住客已將 {time} 設為勿擾，那時不能敲門。",
  "text: The latest time can't be before the earliest.": "最晚時間不能早於最早時間。",
  "text: The last room can't be before the first.": "最後一間房不能排在第一間房之前。",
  "text: The password is too long. It can be at most {count} bytes.": "密碼太長，最多 {count} 個位元組。",
  "text: The password is too long. It can have at most {count} characters.": "密碼太長，最多 {count} 個字元。",
  "text: The password is too short. It needs at least {count} characters.": "密碼太短，至少需要 {count} 個字元。",
  "text: There have been too many attempts. Try again later.": "嘗試次數過多，請稍後再試。",
  "text: This link has been used or has expired.": "這個連結已使用過或已過期。",
  "text: This site can't send email yet.": "網站目前還無法寄信。",
  "text: This site has no room to save that. Please try again later.": "網站的儲存空間不足，請稍後再試。",
  "text: Those details don't match an account.": "電子郵件或密碼不正確。",
  "text: Those errands have been claimed again since.": "這些事項後來已被重新認領。",
  "text: You aren't allowed to do that.": "您沒有權限這麼做。",
  "text: You aren't checked in to a room.": "您目前沒有入住任何房間。",
  "text: You're already due at room {room} at {time}.": "您在 {time} 已經要去 {room} 房。",
  "text: You can have up to eight periods of quiet hours. Remove one first.": "勿擾時段最多八個，請先移除一個。",
  "text: You don't have enough storage left for that.": "您剩餘的儲存空間不足。",
  "text: You sign in with your organization's account, so you can't add another way to sign in.": "您使用機構帳號登入，無法新增其他登入方式。"
}
